// A slow replay spaces a handful's landings out. Rings and bounces are worked out from each
// landing, so they keep their usual speed.
import ./drops { Drop, kinds_of }

pub type Pace = usual | slow

const slowdown = 3

// The delays count from the first landing of the `real` handful. So the player's version stays in
// step with that, even if they missed its first thing.
pub fn Pace.space(self, drops: [Drop], real: [Drop]) -> List<Drop> {
  claim if self == :usual { result == drops }
  claim if self == :slow and real.size > 0 {
    every i in 0..drops.size {
      result[i].at_ms - real[0].at_ms == 3 * (drops[i].at_ms - real[0].at_ms)
    }
  }

  // Nothing is lost or added, nothing changes but its time, and nothing overtakes another.
  claim result.size == drops.size and kinds_of(result) == kinds_of(drops)
  claim every i in 0..drops.size { result[i] == Drop { ..drops[i], at_ms: result[i].at_ms } }
  claim every i in 0..drops.size {
    every j in 0..drops.size {
      (result[i].at_ms < result[j].at_ms) == (drops[i].at_ms < drops[j].at_ms)
    }
  }

  if self == :usual or real.is_empty() { return drops }
  first_ms = real[0].at_ms
  drops.map(drop => Drop { ..drop, at_ms: first_ms + slowdown * (drop.at_ms - first_ms) })
}
