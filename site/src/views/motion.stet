// Where a dropped thing is at each moment. It touches the case at just the times that it sounds.
import math { pi }
import ../rules/drops { Drop }
import ../rules/rattle
import ../rules/timing { fall_ms }

const fall_height = 360.0

// A coin that lies flat looks this much shorter than it's wide, since the case is seen at an angle.
const lying_squash = 0.82

// `x` and `y` are the point of the case that it's over, and `lean` is in degrees.
pub data Pose { x: F64, y: F64, height: F64 = 0.0, squash: F64 = lying_squash, lean: F64 = 0.0 }

pub fn at_rest(drop: Drop) -> Pose {
  Pose { x: 290.0 + 2.2 * F64(drop.across), y: 252.0 + 0.55 * F64(drop.depth) }
}

// It's none until the drop comes into view.
pub fn pose(drop: Drop, ms: Int) -> Pose? {
  if ms <= drop.at_ms - fall_ms { return none }
  strikes = rattle.strikes(drop)
  next = strikes.find_where(strike => strike.at_ms > ms) else return at_rest(drop)

  // It comes in from the right, and slides less with each bounce.
  to_go = F64(rattle.rest_ms(drop) - ms) / F64(rattle.rest_ms(drop) - drop.at_ms + fall_ms)
  over = Pose { ..at_rest(drop), x: at_rest(drop).x + 46.0 * to_go * to_go }
  if next == 0 { return falling(over, F64(drop.at_ms - ms) / F64(fall_ms)) }

  gap = F64(strikes[next].at_ms - strikes[next - 1].at_ms)
  hopping(over, gap, F64(ms - strikes[next - 1].at_ms) / gap, is_leftward: next % 2 == 0)
}

fn falling(over: Pose, to_go: F64) -> Pose {
  Pose {
    ..over,
    height: fall_height * to_go * (2.0 - to_go),
    squash: tilted(to_go * 2.0 * pi),
    lean: 50.0 * to_go,
  }
}

// As under gravity, a hop's height goes by the square of its length. A short one is just a wobble.
fn hopping(over: Pose, gap_ms: F64, done: F64, is_leftward: Bool) -> Pose {
  rise = 4.0 * done * (1.0 - done)
  Pose {
    ..over,
    height: 0.0011 * gap_ms * gap_ms * rise,
    squash: tilted(rise * min(1.3, 0.3 + gap_ms / 160.0)),
    lean: rise * min(28.0, 6.0 + gap_ms / 4.0) * (if is_leftward { -1.0 } else { 1.0 }),
  }
}

fn tilted(radians: F64) -> F64 { lying_squash * max(0.14, radians.cos().abs()) }
