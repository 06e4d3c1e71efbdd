// The large picture of the section on the avenue.
import ../rules/grid
import ../state/studio
import ./avenue { Avenue }
import ./figures { Dancer }

pub view Stage() {
  <svg class="stage" viewBox="-1.5 -2.3 23 16.6" role="img" aria-label="The section">
    <Avenue travelled={0.0}/>
    <Rulers/>
    for place in studio.formation.picture.places() key place.cell.index() {
      <Dancer costume={place.costume} x={F64(place.cell.x)} y={F64(place.cell.y)}/>
    }
  </svg>
}

// The section's outline, with the letters and numbers that the cards name places by.
view Rulers() {
  <g class="rulers" aria-hidden="true">
    <rect x="-0.5" y="-0.5" width={grid.length} height={grid.width} rx="0.15"/>
    for y in 0..grid.width { <text x="-0.95" y={y}>{grid.lane_letter(y)}</text> }
    for x in 0..grid.length { <text x={x} y="-0.85">"{grid.rank_number(x)}"</text> }
    <path d="M20.8 5.3l0.45 0.7l-0.45 0.7"/>
  </g>
}
