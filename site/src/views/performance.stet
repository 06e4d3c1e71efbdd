// The part of the stage that shows the dancers in motion. It's drawn inside an <svg>.
import ../rules/frame { Frame }
import ../rules/plan { Route }
import ../state/planning
import ../state/player
import ./figures { Dancer, line_through }

pub view Performance(frame: Frame) {
  live routes = planning.show.changes[frame.change_index].plan.routes

  <g class="section-grid" transform="translate({frame.lead.to_fixed(3)} 0)">
    if player.shows_routes { <Routes routes={@routes}/> }
    if player.followed is some(dancer) and @routes.get(dancer) is some(route) {
      <path class="followed-route" d={line_through(route.cells)}/>
    }
  </g>
  <g class="performers">
    for dancer, point in frame.dancers key dancer {
      // Neighbors twirl in opposite directions, once in eight beats.
      spin = (player.time else 0.0) * (if dancer % 2 == 0 { 45.0 } else { -45.0 })
      <Dancer
        costume={planning.show.cast[dancer].costume}
        x={point.x}
        y={point.y}
        spin={spin}
        on.pointerdown={player.toggle_following(dancer)}
      />
    }
  </g>
  if player.followed is some(dancer) and frame.dancers.get(dancer) is some(point) {
    <circle class="spotlight" cx={point.x} cy={point.y} r="0.58"/>
  }
}

pub view Routes(routes: [Route]) {
  <g class="routes">
    for dancer, route in routes key dancer {
      <g class="costume-{route.costume.name}">
        <path d={line_through(route.cells)}/>
        <circle cx={route.start().cell.x} cy={route.start().cell.y} r="0.13"/>
      </g>
    }
  </g>
}
