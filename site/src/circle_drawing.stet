// Draws a contradiction as players around a ring, going clockwise from the top.
import ../../src/contradictions { Leg }

const radius = 88.0
const edge = 189.0  // This is just inside the viewBox.
const full_turn = 6.283185307179586

data Point { x: F64, y: F64 }

// `turn` is how far round the ring to go, from 0 to 1.
fn around(turn: F64, distance: F64) -> Point {
  Point {
    x: (distance * (turn * full_turn).sin()).round(),
    y: (-distance * (turn * full_turn).cos()).round(),
  }
}

// The list beside it says the same in words.
pub view CircleDrawing(legs: [Leg]) {
  <svg viewBox="-190 -125 380 250" aria-hidden="true">
    for i, leg in legs {
      <Arc is_even={leg.is_even} start={F64(i) / F64(legs.size)} end={F64(i + 1) / F64(legs.size)}/>
    }
    for i, leg in legs { <Stop name={leg.from} turn={F64(i) / F64(legs.size)}/> }
  </svg>
}

view Arc(is_even: Bool, start: F64, end: F64) {
  live from = around(start, radius)
  live to = around(end, radius)
  live middle = around((start + end) / 2.0, radius)

  <g class="arc" class.even={is_even}>
    <path d="M{@from.x} {@from.y} A{radius} {radius} 0 0 1 {@to.x} {@to.y}"/>
    <g transform="translate({@middle.x} {@middle.y})">
      <circle r="13"/>
      if is_even {
        <path class="sign" d="M-5 -3h10M-5 3h10"/>
      } else {
        <path
          class="sign arrow"
          d="M-6 0h12M1 -5l5 5l-5 5"
          transform="rotate({((start + end) * 180.0).round()})"
        />
      }
    </g>
  </g>
}

view Stop(name: Str, turn: F64) {
  live dot = around(turn, radius)
  live label = around(turn, radius + 20.0)

  // A label at the side has the room from there to the drawing's edge.
  live width = if @label.x == 0.0 { 2.0 * radius } else { edge - @label.x.abs() }
  live left = if @label.x == 0.0 { -radius } else if @label.x < 0.0 { -edge } else { @label.x }

  <circle class="stop" cx={@dot.x} cy={@dot.y} r="8"/>

  // This is HTML so that the browser, which knows the font, ends a name that's too long with "…".
  <foreignObject x={@left} y={@label.y - 12.0} width={@width} height="24">
    <div class="place" class.left={@label.x < 0.0} class.right={@label.x > 0.0}>
      <span class="first-name" dir="auto">{name.trim().cut(' ').0}</span>
    </div>
  </foreignObject>
}
