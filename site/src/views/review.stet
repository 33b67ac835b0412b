// What the player sees once they've looked down.
import ../rules/kinds
import ../rules/round { Attempt, Round }
import ../state/game
import ./coin
import ./focus

pub fn move_on() {
  game.move_on()
  focus.to_heading()
}

fn verdict(attempt: Attempt) -> Text {
  excess = kinds.total(attempt.listed) - kinds.total(attempt.fell)
  if attempt.is_right() { return "Spot on!" }
  if excess == 0 { return "Right total, but not what fell" }
  "{coin.pips(excess.abs())} {if excess > 0 { "over" } else { "short" }}"
}

pub view Review(playing: Round) {
  attempt = playing.attempts.last() else return

  <div class="row">
    <h2 id="heading" tabindex="-1">{verdict(attempt)}</h2>
  </div>
  <div class="row">
    <button class="primary" on.click={move_on()}>
      if playing.is_last() { "Finish the round" } else { "Next handful" }
    </button>
  </div>
}
