// The table of the pairs that the player has confused.
import fields
import icons { Icon }
import extra/data_table
import ../rules/kinds { Kind }
import ../rules/mixups { Pair }
import ../state/playback
import ./coin { Coin }

data PairRow { first: Kind, second: Kind, label: Text, times: Int }

PairRow is fields.Fields

// Eight kinds make 28 pairs. A table that isn't paged has fixed columns, which cut names short.
const one_page = data_table.Query { page_size: 28 }

// The rest wait behind a button, so that they don't push what follows off the screen.
const rows_at_first = 5

// `confusions` has each pair once for every time that it was confused.
pub view PairTable(confusions: [Pair]) {
  var shows_all = false
  live ranked = mixups.ranked(confusions)
  live shown = if @shows_all { @ranked.size } else { min(@ranked.size, rows_at_first) }
  live rows = @ranked[..@shown].map(pair => PairRow {
    first: pair.first,
    second: pair.second,
    label: pair.label(),
    times: mixups.times_in(confusions, pair),
  })

  live columns = [
    data_table.column("label", "Pair", sortable: false),
    data_table.column("times", "Times", sortable: false),
    data_table.actions_column("Compare", width: 64),
  ]
  live table = data_table.table(@rows, row => row.label, @columns, query: one_page)

  <data_table.Table table={@table} label="Pairs you confuse" cards={false} class="pairs">
    view cell(row, field) {
      match field {
        "label" => <span class="pair">
          <Coin kind={row.first}/><Coin kind={row.second}/><span>{row.label}</span>
        </span>
        "times" => "{row.times}"
        else => <Compare pair={Pair { first: row.first, second: row.second }}/>
      }
    }
  </data_table.Table>
  if @ranked.size > rows_at_first {
    <button class="small" aria-expanded={@shows_all} on.click={@shows_all = not @shows_all}>
      if @shows_all {
        "Show just the worst {rows_at_first}"
      } else {
        "Show all {@ranked.size} pairs"
      }
    </button>
  }
}

view Compare(pair: Pair) {
  <button
    class="icon small"
    class.playing={playback.is_playing(:pair(pair))}
    aria-label="Compare {pair.label()}"
    on.click={playback.hear_pair(pair)}
  >
    <Icon name={icons.ear}/>
  </button>
}
