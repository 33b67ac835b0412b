// Where the busker plays. Each street is harder than the one before.
import json { Json }
import ./kinds { Kind }

// A handful has from `fewest` to `most` things, which land about `gap_ms` apart. timing.stet says
// what else has to move with those.
pub table Street | label: Str       | fewest: Int | most: Int | gap_ms: Int {
  lane           | "Quiet Lane"     | 2           | 3         | 520
  market         | "Market Square"  | 3           | 4         | 400
  station        | "Station Steps"  | 3           | 5         | 300
  festival       | "Festival Night" | 4           | 6         | 190
}

pub Street is Json

// What the passersby have in their pockets.
pub fn Street.kinds(self) -> List<Kind> {
  match self {
    :lane => [:pip, :tern, :sol, :button]
    :market => [:pip, :tern, :moon, :sol, :button, :washer]
    :station | :festival => [:pip, :clover, :tern, :moon, :anchor, :sol, :button, :washer]
  }
}

pub fn Street.next(self) -> Street? { Street.all.get(Int(self) + 1) }
