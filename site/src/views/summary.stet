// The end of a round, with what the next one will practice.
import ../rules/dealing { drills_in_round, handfuls_in_round }
import ../rules/kinds { Kind }
import ../rules/mixups { Pair }
import ../rules/round { Attempt, Round }
import ../rules/streets { Street }
import ../state/player
import ./amounts
import ./choose
import ./coin { Heap }
import ./ledger { Judged, Ledger }
import ./pairs { PairTable }

// From this score up, the next street is suggested.
const good_score = 4

pub view Summary(played: Round) {
  live confusions = mixups.confusions(player.marks, played.street.kinds())
  live takings = played.attempts.sum(attempt => kinds.total(attempt.fell))
  live counted = played.attempts.sum(attempt => kinds.total(attempt.listed))
  live suggested: Street? = if played.score() >= good_score { played.street.next() } else { none }

  <hgroup>
    <h2 id="heading" tabindex="-1">"{played.score()} of {played.size()} spot on"</h2>
    <p class="totals">
      "You took {amounts.pips(@takings)} at {played.street.label}, and counted {@counted}."
    </p>
  </hgroup>
  <RoundTable attempts={played.attempts}/>
  <hgroup>
    <h3>"Your next round here"</h3>
    <p class="plan">{plan(@confusions)}</p>
  </hgroup>
  if not @confusions.is_empty() { <PairTable confusions={@confusions}/> }
  <div class="row">
    <button class.primary={@suggested is none} on.click={choose.start()}>
      "Play another round"
    </button>
    if @suggested is some(next) {
      <button class="primary" on.click={choose.go_to(next)}>"Move on to {next.label}"</button>
    } else {
      <button class="ghost" on.click={choose.go_to(played.street)}>"Change street"</button>
    }
  </div>
}

fn plan(confusions: [Pair]) -> Text {
  ranked = mixups.ranked(confusions)
  worst =
    ranked.first() else return "You have no mix-ups to practice, so it's the luck of the pocket."
  drills = "{drills_in_round} of its {handfuls_in_round} handfuls will drill"
  if ranked.size == 1 { return "{drills} {worst.label()}." }
  "{drills} pairs that you've confused, and {worst.label()} will be one."
}

view RoundTable(attempts: [Attempt]) {
  live columns = [
    ledger.column("fell", "What fell"),
    ledger.column("real", "Pips", numeric: true),
    ledger.column("listed", "Your list"),
    ledger.column("counted", "Pips", numeric: true),
  ]

  <Ledger rows={attempts} columns={@columns} label="This round" class="round">
    view entry(attempt, column) {
      match column {
        "fell" => <Heap things={attempt.fell}/>
        "listed" => <Heap things={attempt.marks().filter_map(mark => mark.listed)}/>
        "real" => "{kinds.total(attempt.fell)}"
        else => <Judged number={kinds.total(attempt.listed)} is_right={attempt.is_right()}/>
      }
    }
  </Ledger>
}
