// Where the player listens to a set.
import icons { Icon }
import ../rules/performance { Performance }
import ../state/sets
import ./choose

pub view Perform(playing: Performance) {
  <div class="row">
    <span class="where muted">"{playing.street.label}, a set of {playing.length}"</span>
    <button class="ghost small end" on.click={choose.go_to(playing.street)}>"Pack up"</button>
  </div>
  if playing.phase == :answering {
    <h2>"What did you take?"</h2>
  } else {
    <Passing playing={playing}/>
  }
}

view Passing(playing: Performance) {
  <hgroup>
    <h2 id="heading" tabindex="-1">"Passerby {playing.come} of {playing.length}"</h2>
    <p>"Keep a running total in your head. Junk is worthless, and a bounce isn't another coin."</p>
  </hgroup>
  <div class="row">
    <button on.click={sets.set_paused(not playing.is_paused)}>
      if playing.is_paused {
        <Icon name={icons.play}/>"Carry on"
      } else {
        <Icon name={icons.pause}/>"Pause"
      }
    </button>
    <span class="muted" role="status">
      if playing.is_paused {
        if playing.come < playing.length {
          "The next passerby will wait."
        } else {
          "This is the last passerby."
        }
      }
    </span>
  </div>
}
