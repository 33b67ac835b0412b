// The people in the street. Each is drawn facing left, with their feet at the origin.
import math { tau }

// How much of a crossing one stride takes.
const stride_share = 0.225

table hat(number: Int) -> Text {
  0    => "M -27 -203 h 54 v -5 h -11 v -26 h -32 v 26 h -11 Z"
  1    => "M -20 -200 a 20 20 0 0 1 40 0 Z M 0 -218 a 6 6 0 1 1 0.1 0 Z"
  2    => "M -36 -200 q 36 -12 72 0 q -10 -8 -19 -10 a 17 15 0 0 0 -34 0 q -9 2 -19 10 Z"
  3    => "M -32 -200 l 14 -6 q 6 -14 24 -11 q 15 3 14 17 Z"
  else => "M -19 -200 a 20 20 0 0 1 37 -6 a 10 10 0 1 1 2 16 Z"
}

pub view Bystander(number: Int, x: Int, y: Int) {
  <g
    class="bystander"
    transform="translate({x} {y}) scale({if number % 2 == 0 { 0.27 } else { -0.24 }} {0.27 - 0.02 * F64(number % 3)})"
  >
    <Figure number={number} swing={6.0} reach={0.0}/>
  </g>
}

// Someone who crosses the picture in `crossing_ms`, and puts out a hand as they come to the case.
pub view Passerby(number: Int, ms: Int, crossing_ms: Int) {
  live step = (F64(ms) / (stride_share * F64(crossing_ms)) * tau).sin()
  live x = 660.0 - 740.0 * F64(ms) / F64(crossing_ms)
  live reach = min(F64(ms) / 400.0, F64(crossing_ms * 55 / 100 - ms) / 400.0).clamp(0.0, 1.0)

  <g class="passerby coat-{number % 5}" transform="translate({@x} {384.0 + 4.0 * @step.abs()})">
    <Figure number={number} swing={22.0 * @step} reach={@reach}/>
  </g>
}

// `swing` is the legs' angle in degrees, and `reach` goes from 0 to 1 as the arm comes out.
view Figure(number: Int, swing: F64, reach: F64) {
  for side in [-1, 1] {
    <path class="leg" d="M 0 -84 V -6 h -12" transform="rotate({F64(side) * swing} 0 -84)"/>
  }
  <circle class="skin" cy="-195" r="18"/>
  <path class="coat" d="M -14 -174 h 28 q 11 3 13 22 l 7 88 h -66 l 6 -88 q 2 -19 12 -22 Z"/>
  <path class="scarf" d="M -15 -180 h 30 v 8 l 16 26 l -10 5 l -13 -26 h -23 Z"/>
  <path class="hat" d={hat(number % 5)}/>
  <g transform="rotate({55.0 * reach - swing * (1.0 - reach)} 0 -158)">
    <circle class="skin" cy="-90" r="7.5"/>
    <path class="sleeve" d="M 0 -158 V -102"/>
  </g>
}
