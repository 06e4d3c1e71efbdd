// How dancers are drawn. One unit is a cell, and the costumes' colors are in style.css.
import math { tau }
import ../rules/costume { Costume }
import ../rules/grid { Cell }
import ../rules/picture { Picture }

// Each skirt has its own hem, so that costumes can be told apart without their colors.
const skirts: List<Text> = Costume.all.map(costume => match costume {
  :gold => hem(points: 10, depth: 0.3, is_sharp: true)
  :green => hem(points: 4, depth: 0.45, is_sharp: false)
  :blue => hem(points: 12, depth: 0.1, is_sharp: false)
  :white => hem(points: 6, depth: 0.35, is_sharp: true)
  :pink => hem(points: 5, depth: 0.4, is_sharp: false)
  :red => hem(points: 8, depth: 0.3, is_sharp: false)
})

fn hem(points: Size, depth: F64, is_sharp: Bool) -> Text {
  samples = points * 8
  corners = List.filled_by(samples, i => {
    angle = tau * F64(i) / F64(samples)
    swell = (angle * F64(points) / 2.0).sin().abs()
    radius = 0.41 * (1.0 - depth * (if is_sharp { swell } else { 1.0 - swell }))
    "{(radius * angle.cos()).to_fixed(3)} {(radius * angle.sin()).to_fixed(3)}"
  })

  "M{corners.join("L")}Z"
}

// A dancer seen from above. `spin` is in degrees.
pub view Dancer(costume: Costume, x: F64, y: F64, spin: F64 = 0.0, ...g) {
  <g
    class="dancer costume-{costume.name}"
    transform="translate({x.to_fixed(2)} {y.to_fixed(2)}) rotate({spin.to_fixed(0)})"
    ...
  >
    <path class="skirt" d={skirts[Int(costume)]}/>
    <circle class="bodice" r="0.15"/>
  </g>
}

pub view Swatch(costume: Costume) {
  <svg class="swatch" viewBox="-0.5 -0.5 1 1" aria-hidden="true">
    <Dancer costume={costume} x={0.0} y={0.0}/>
  </svg>
}

// A path that shows as a dot in each cell, when it's stroked with round ends.
pub fn dots(cells: [Cell]) -> Text { cells.map(cell => "M{cell.x} {cell.y}h0").join("") }

pub fn line_through(cells: [Cell]) -> Text {
  "M" + cells.map(cell => "{cell.x} {cell.y}").join("L")
}

// Draws each costume's dancers as dots.
pub view Dots(picture: Picture) {
  live places = picture.places()

  for costume in Costume.all {
    cells = @places.filter(place => place.costume == costume).map(place => place.cell)
    if not cells.is_empty() {
      <path class="dots costume-{costume.name}" d={dots(cells)}/>
    }
  }
}

pub view Thumbnail(picture: Picture) {
  <svg class="thumbnail" viewBox="-1 -1 22 14" aria-hidden="true"><Dots picture={picture}/></svg>
}
