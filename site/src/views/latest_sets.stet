// The table of the player's latest sets.
import ../rules/busking_set { Outcome }
import ./ledger { Judged, Ledger }

pub view LatestSets(outcomes: [Outcome]) {
  live columns = [
    ledger.column("street", "Street"),
    ledger.column("length", "Length", numeric: true),
    ledger.column("takings", "Takings", numeric: true),
    ledger.column("answer", "Answer", numeric: true),
  ]

  <h3>"Your latest sets"</h3>
  <Ledger rows={outcomes} columns={@columns} label="Your latest sets" class="sets">
    view entry(outcome, column) {
      match column {
        "street" => "{outcome.street.label}"
        "length" => "{outcome.length}"
        "takings" => "{outcome.takings}"
        else => <Judged number={outcome.answer} is_right={outcome.is_spot_on()}/>
      }
    }
  </Ledger>
}
