// How each kind rattles to rest. The sound and the picture both follow these strikes.
import ./drops { Drop }
import ./kinds { Kind }

type Gap = Int where 1 <= it <= 1000

// How hard a bounce is, in hundredths of the landing before it.
type Share = Int where 1 <= it <= 48

data Bounce { gap_ms: Gap, share: Share }

// Bounces whose gaps and strengths each run evenly from a first value to a last.
fn series(count: Int, gaps: (Int, Int), shares: (Int, Int)) -> List<Bounce> {
  List.filled_by(count, i => Bounce {
    gap_ms: gaps.0 + (gaps.1 - gaps.0) * i / (count - 1),
    share: shares.0 + (shares.1 - shares.0) * i / (count - 1),
  })
}

fn hops(bounces: [(Int, Int)]) -> List<Bounce> {
  bounces.map(((gap_ms, share)) => Bounce { gap_ms, share })
}

table bounces_of(kind: Kind) -> List<Bounce> {
  :pip    => series(9, (72, 16), (46, 12))
  :clover => hops([(250, 46), (180, 38), (115, 26)])
  :tern   => hops([(150, 44), (45, 32), (130, 36), (42, 26), (105, 27), (38, 18), (80, 17), (32, 11)])
  :moon   => hops([(170, 42)]) + series(26, (66, 12), (10, 22))
  :anchor => hops([(90, 48), (34, 22)])
  :sol    => series(7, (215, 110), (36, 12))
  :button => hops([(135, 43), (95, 38), (66, 30), (44, 22), (28, 14)])
  :washer => hops([(105, 46), (270, 24)]) + series(14, (22, 14), (28, 16))
}

// The strength of the hardest landing.
pub const full_strength = drops.hardest * 100

// One touch of the case.
pub data Strike { at_ms: Int, strength: Int }

// The landing, and then each bounce.
pub fn strikes(drop: Drop) -> List<Strike> {
  claim result.size > 1
  claim result[0] == Strike { at_ms: drop.at_ms, strength: drop.force * 100 }
  claim every i in 1..result.size { result[i - 1].at_ms < result[i].at_ms }
  claim every strike in result { 0 < strike.strength <= full_strength }

  // Every bounce is struck more weakly than the gentlest landing of any coin.
  claim every i in 1..result.size { result[i].strength < drops.gentlest * 100 }

  var at_ms = drop.at_ms
  var found: List<Strike> = [Strike { at_ms, strength: drop.force * 100 }]
  for bounce in bounces_of(drop.kind) {
    invariant found.size > 0 and found[found.size - 1].at_ms == at_ms

    // A harder landing bounces higher, so each gap is up to a tenth longer or shorter.
    at_ms += (bounce.gap_ms * (drop.force + 175)).ceil_div(250)
    found.push(Strike { at_ms, strength: drop.force * bounce.share })
  }

  found
}

pub fn rest_ms(drop: Drop) -> Int {
  all = strikes(drop)
  all[all.size - 1].at_ms
}
