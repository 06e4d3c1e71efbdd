// The avenue and its stands, which slide past as the section advances.
import random
import ../rules/costume { Costume }
import ../rules/grid

// The scenery repeats after this many cells.
const period = 12.0

// It's drawn well past the section on every side, to fill a frame of any shape.
const reach = 48.0

const middle = F64(grid.width - 1) / 2.0

// The spectators who wear each color, as dots.
const crowds: List<Text> = List.filled_by(Costume.all.size, seed => crowd(seed))

fn crowd(color: Int) -> Text {
  // Every color draws the same numbers, so that each seat goes to just one of them.
  var dice = random.new(7), path = ""
  for row in 0..6 {
    for seat in 0..30 {
      x = 0.15 + F64(seat) * 0.4 + dice.float() * 0.1
      y = 0.2 + F64(row) * 0.5 + dice.float() * 0.1
      if dice.below(7) == color { path.add("M{x.to_fixed(2)} {y.to_fixed(2)}h0") }
    }
  }

  path
}

// `travelled` is how many cells of the avenue have gone by.
pub view Avenue(travelled: F64) {
  <defs>
    <pattern id="paving" x="-0.5" y="-0.5" width="1" height="1" patternUnits="userSpaceOnUse">
      <rect class="paving" width="1" height="1"/>
    </pattern>
    <pattern id="crowd" width={period} height="3" patternUnits="userSpaceOnUse">
      for costume in Costume.all {
        <path class="crowd costume-{costume.name}" d={crowds[Int(costume)]}/>
      }
    </pattern>
    <radialGradient id="lamplight">
      <stop offset="0" stop-color="#ffa23e" stop-opacity="0.3"/>
      <stop offset="1" stop-color="#ffa23e" stop-opacity="0"/>
    </radialGradient>
  </defs>
  <g class="avenue" transform="translate({(-(travelled % period)).to_fixed(3)} 0)">
    <rect class="road" x={-reach} y="-1.3" width={reach * 3.0} height={F64(grid.width) + 1.6}/>
    <rect fill="url(#paving)" x={-reach} y="-0.5" width={reach * 3.0} height={grid.width}/>
    <g transform="translate(0 {middle})"><Stand/></g>
    <g transform="translate(0 {middle}) scale(1 -1)"><Stand/></g>
  </g>
}

// One side of the avenue, measured from its middle line.
view Stand() {
  <g transform="translate(0 {middle + 1.3})">
    <rect fill="url(#crowd)" x={-reach} y="0.5" width={reach * 3.0} height="12"/>
    <path class="barrier" d="M{-reach} 0h{reach * 3.0}"/>
    for costume in Costume.all {
      <path class="bunting costume-{costume.name}" d={bunting(Int(costume))}/>
    }
    for lamp in -4..8 {
      <circle fill="url(#lamplight)" cx={F64(lamp) * 6.0 + 1.0} r="3.4"/>
      <circle class="lamp" cx={F64(lamp) * 6.0 + 1.0} r="0.13"/>
    }
  </g>
}

fn bunting(color: Int) -> Text {
  List.filled_by(32, i => "M{F64(i * 6 + color) / 2.0 - 36.0} 0h0.4l-0.2 0.36z").join("")
}
