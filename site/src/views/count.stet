// The screen where a round or a set is chosen and played.
import ../rules/round { Round }
import ../state/game
import ../state/sets
import ./choose { ChooseStreet }
import ./listen { Listen }
import ./perform { Perform }
import ./review { Review }
import ./summary { Summary }

pub view Count() {
  match game.current {
    none => if sets.current is some(playing) {
      <Perform playing={playing}/>
    } else {
      <ChooseStreet/>
    }
    some(played) if played.phase == :finished => <Summary played={played}/>
    some(playing) => {
      <RoundBar playing={playing}/>
      if playing.phase == :listening {
        <Listen playing={playing}/>
      } else {
        <Review playing={playing}/>
      }
    }
  }
}

view RoundBar(playing: Round) {
  <div class="row">
    <span class="dots" aria-hidden="true">
      for place in 0..playing.size() {
        result = playing.attempts.get(place)?.is_right()
        <span
          class.now={place == playing.place}
          class.right={result == true}
          class.wrong={result == false}
        >
          if result is some(is_right) {
            if is_right { "✓" } else { "✕" }
          }
        </span>
      }
    </span>
    <span class="where muted">
      "{playing.street.label}, {playing.place + 1} of {playing.size()}"
    </span>
    <button class="ghost small end" on.click={choose.go_to(playing.street)}>"Pack up"</button>
  </div>
}
