// Where the player lists a handful that they've heard and not seen.
import icons { Icon }
import ../rules/kinds { Kind }
import ../rules/round { Round, longest_list }
import ../state/game
import ../state/playback
import ./amounts
import ./coin { Coin }
import ./focus
import ./slow { SlowSwitch }

pub fn look_down() {
  game.look_down()
  focus.to_heading()
}

pub view Listen(playing: Round) {
  live is_full = playing.listed.size == longest_list

  <div class="row">
    <h2 id="heading" tabindex="-1">"What fell?"</h2>
    <button class="end" class.playing={playback.is_playing(:unseen)} on.click={game.hear_handful()}>
      <Icon name={icons.rotate_ccw}/>"Hear it again"
    </button>
  </div>
  <div class="row advice">
    <p class="muted">
      "Pick each thing as you heard it land, junk too. A bounce isn't another coin."
    </p>
    <SlowSwitch/>
  </div>
  <div class="keys">
    for kind in playing.street.kinds() {
      <button
        class="plain key kind-{kind.name}"
        aria-label="Add {kind.label}"
        disabled={@is_full}
        on.click={game.add(kind)}
      >
        <Coin kind={kind}/>
        <b>{kind.label}</b>
        <small>{amounts.worth(kind)}</small>
      </button>
    }
  </div>
  <Tray listed={playing.listed}/>
  <div class="row">
    <p class="sum" role="status">
      "You make it " <b>{amounts.pips(kinds.total(playing.listed))}</b>
      if @is_full { <small>" Your list is full."</small> }
    </p>
    <button class="primary end" disabled={playing.listed.is_empty()} on.click={look_down()}>
      <Icon name={icons.eye}/>"Look down"
    </button>
  </div>
}

view Tray(listed: [Kind]) {
  <div class="tray" role="group" aria-label="Your list" tabindex="-1">
    if listed.is_empty() { <span class="muted">"Your list is empty."</span> }
    for place, kind in listed key place {
      <button
        class="plain listed"
        aria-label="Take back {kind.label}, number {place + 1}"
        on.click={game.take_back(place)}
      >
        <Coin kind={kind}/>
        <Icon name={icons.x}/>
      </button>
    }
  </div>
}
