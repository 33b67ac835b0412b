// What the player sees once they've looked down at a set.
import ../rules/performance { Outcome, Performance }
import ./choose
import ./coin

fn verdict(outcome: Outcome) -> Text {
  if outcome.is_spot_on() {
    "Spot on!"
  } else {
    coin.over_or_short(outcome.answer - outcome.takings)
  }
}

pub view Reckoning(played: Performance) {
  outcome = played.outcome else return

  <hgroup>
    <h2 id="heading" tabindex="-1" class.right={outcome.is_spot_on()}>{verdict(outcome)}</h2>
    <p class="totals">"You took {coin.pips(outcome.takings)}, and counted {outcome.answer}."</p>
  </hgroup>
  <div class="row">
    <button class="primary" on.click={choose.start_set()}>"Play another set"</button>
    <button class="ghost" on.click={choose.go_to(played.street)}>"Change street"</button>
  </div>
}
