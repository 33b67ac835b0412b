// The table of the player's latest sets.
import fields
import extra/data_table
import ../rules/busking_set { Outcome }

data Line { place: Int, street: Text, length: Int, takings: Int, answer: Int, is_spot_on: Bool }

Line is fields.Fields

pub view LatestSets(outcomes: [Outcome]) {
  live lines = List.filled_by(outcomes.size, place => Line {
    place,
    street: outcomes[place].street.label,
    length: outcomes[place].length,
    takings: outcomes[place].takings,
    answer: outcomes[place].answer,
    is_spot_on: outcomes[place].is_spot_on(),
  })

  live columns = [
    data_table.column("street", "Street", sortable: false),
    data_table.column("length", "Length", sortable: false),
    data_table.column("takings", "Takings", sortable: false),
    data_table.column("answer", "Answer", sortable: false),
  ]
  live table = data_table.table(@lines, line => "{line.place}", @columns)

  <h3>"Your latest sets"</h3>
  <data_table.Table table={@table} label="Your latest sets" cards={false} class="sets">
    view cell(line, field) {
      match field {
        "street" => "{line.street}"
        "length" => "{line.length}"
        "takings" => "{line.takings}"
        else => <span class={if line.is_spot_on { "right" } else { "wrong" }}>
          "{line.answer} {if line.is_spot_on { "✓" } else { "✕" }}"
        </span>
      }
    }
  </data_table.Table>
}
