// Lays a whole set out in the case, in rows. Left where they landed, its things would hide each
// other.
import ./drops { Drop, kinds_of }

table rows_for(count: Int) -> Int {
  0..=12  => 2
  13..=24 => 3
  25..=40 => 4
  else    => 5
}

// How large each of this many things is drawn. Up to a dozen have their full size.
pub fn scale(count: Int) -> F64 { min(1.0, 2.25 / F64(rows_for(count))) }

pub fn in_rows(fallen: [Drop]) -> List<Drop> {
  claim kinds_of(result) == kinds_of(fallen)

  rows = rows_for(fallen.size)
  columns = fallen.size.ceil_div(rows)
  List.filled_by(fallen.size, i => Drop {
    ..fallen[i],
    across: (2 * (i % columns) + 1 - columns) * 96 / columns,
    depth: (2 * (i / columns) + 1 - rows) * 125 / rows,
  })
}
