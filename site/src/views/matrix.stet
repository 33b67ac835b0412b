// The table of what each kind was listed as.
import fields
import extra/data_table { Column }
import ../rules/kinds { Kind }
import ../rules/marking { Mark }
import ../rules/mixups
import ./coin { CoinOrHole }

// The last row and the last column aren't named for a kind. They count what was imagined, and what
// was missed.
data Fell { name: Text, label: Text }

Fell is fields.Fields

const rows: List<Fell> = Kind.all.map(kind => Fell { name: kind.name, label: kind.label })
  + [Fell { name: "nothing", label: "Nothing" }]

fn columns() -> List<Column> {
  [data_table.column("label", "Fell", sortable: false)]
    + rows.map(row => data_table.column(row.name, row.label, has_data: false))
}

pub view Matrix(marks: [Mark]) {
  live table = data_table.table(rows, row => row.name, columns())

  <data_table.Table
    table={@table}
    label="What each thing was listed as"
    cards={false}
    class="matrix"
  >
    view header(_index, column) {
      <th scope="col">
        if column.field == "label" {
          <span aria-hidden="true">"↓ "</span>"Fell"
        } else {
          <CoinOrHole kind={Kind.from_name(column.field)}/>
          <span class="sr-only">"Listed as {column.label}"</span>
        }
      </th>
    }
    view cell(row, field) {
      if field == "label" {
        <span class="fell">
          <CoinOrHole kind={Kind.from_name(row.name)}/><span class="name">{row.label}</span>
        </span>
      } else {
        <Tally marks={marks} fell={Kind.from_name(row.name)} listed={Kind.from_name(field)}/>
      }
    }
  </data_table.Table>
}

// The more of its row that a cell has, the stronger its color.
view Tally(marks: [Mark], fell: Kind?, listed: Kind?) {
  live times = mixups.times_marked(marks, fell, listed)
  live in_row = marks.count(mark => mark.fell == fell)

  if @times == 0 {
    <span class="tally zero">"0"</span>
  } else {
    <span
      class="tally"
      class.right={fell == listed}
      style.--share="{15 + 40 * @times / max(@in_row, 1)}%"
    >
      "{@times}"
    </span>
  }
}
