// The compact table that lists a round's handfuls, a set's passersby, or the latest sets. Its rows
// stay in the order that they're given.
import fields
import extra/data_table { Column }

// A data table wants a record for each row. The caller draws every cell, so this is only its place.
data Line { place: Int }

Line is fields.Fields

pub fn column(name: Str, label: Str, numeric: Bool = false) -> Column {
  data_table.column(name, label, numeric: numeric, has_data: false)
}

// `entry` draws one cell, given its row and its column's name.
pub view Ledger<T: Owned + Copy>(
  rows: [T],
  columns: [Column],
  label: Str,
  entry: view(T, Text),
  ...div,
) {
  live lines = List.filled_by(rows.size, place => Line { place })
  live table = data_table.table(@lines, line => "{line.place}", columns)

  <data_table.Table table={@table} label={label} cards={false} class="ledger" ...>
    view cell(line, name) {
      if rows.get(line.place) is some(row) { entry(row, name) }
    }
  </data_table.Table>
}

// A number that the player gave, with its tick or its cross.
pub view Judged(number: Int, is_right: Bool) {
  <span class={if is_right { "right" } else { "wrong" }}>
    "{number} {if is_right { "✓" } else { "✕" }}"
  </span>
}
