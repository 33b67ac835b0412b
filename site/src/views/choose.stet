// Where the player picks a street, and hears any of its kinds that are new to them.
import ../rules/busking_set
import ../rules/dealing { handfuls_in_round }
import ../rules/kinds { Kind }
import ../rules/streets { Street }
import ../state/game
import ../state/player
import ./coin { Coin }
import ./focus
import ./latest_sets { LatestSets }
import ./learn { Card }

table tempo(street: Street) -> Str {
  :lane     => "unhurried"
  :market   => "brisk"
  :station  => "quick"
  :festival => "in a rush"
}

pub fn start() {
  game.start()
  focus.to_heading()
}

pub fn start_set() {
  game.start_set()
  focus.to_heading()
}

// Leaves any round or set, and comes back here with this street chosen.
pub fn go_to(street: Street) {
  game.choose(street)
  focus.to_heading()
}

pub view ChooseStreet() {
  <hgroup>
    <h2 id="heading" tabindex="-1">"Where will you play?"</h2>
    <p>"Five passersby will each toss a handful. Keep your eyes up, and list what fell."</p>
  </hgroup>
  <div class="cards" role="group" aria-label="Streets">
    for street in Street.all { <StreetCard street={street}/> }
  </div>
  <div class="row">
    <button class="primary" disabled={not game.unheard.is_empty()} on.click={start()}>
      "Start busking"
    </button>
    if not game.unheard.is_empty() {
      <span class="muted" role="status">"First hear {game.unheard.size} more, below."</span>
    }
  </div>
  <Introductions key={game.street} unheard={game.unheard}/>
  <SetOffer/>
  if not player.progress.sets.is_empty() { <LatestSets outcomes={player.progress.sets}/> }
}

view SetOffer() {
  <hgroup>
    <h3>"Or total a whole song"</h3>
    <p>"A set has no list and no replays. Add it all up by ear, and name the takings."</p>
  </hgroup>
  <div class="row">
    <button disabled={not game.unheard.is_empty()} on.click={start_set()}>"Play a set"</button>
    <div class="segmented" role="group" aria-label="Passersby in a set">
      for length in busking_set.lengths {
        <button aria-pressed={length == game.set_length} on.click={game.choose_set_length(length)}>
          "{length}"
        </button>
      }
    </div>
    <span class="muted" aria-hidden="true">"passersby"</span>
  </div>
}

view StreetCard(street: Street) {
  <button
    class="plain street"
    aria-pressed={street == game.street}
    aria-label={street.label}
    aria-describedby="about-{street.name}"
    on.click={game.choose(street)}
  >
    <b>{street.label}</b>
    <span class="purse">
      for kind in street.kinds() { <Coin kind={kind}/> }
    </span>
    <small id="about-{street.name}">
      "{street.fewest} to {street.most} things, {tempo(street)}"
      if player.progress.best_scores.get(street) is some(best) {
        <span class="best">"Best: {best} of {handfuls_in_round}"</span>
      }
      if player.progress.best_sets.get(street) is some(length) {
        <span class="best-set">"Best set: {length}"</span>
      }
    </small>
  </button>
}

// The cards stay once they've been heard, so that none moves from under the pointer.
view Introductions(unheard: List<Kind>) {
  var unheard_at_first = unheard
  live newcomers = Kind.all.filter(kind => @unheard_at_first.has(kind) or unheard.has(kind))

  if not @newcomers.is_empty() {
    <div class="cards">
      for kind in @newcomers { <Card kind={kind}/> }
    </div>
  }
}
