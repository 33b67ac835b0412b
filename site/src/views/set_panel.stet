// Where the player listens to a set, and names the takings.
import icons { Icon }
import ../rules/answers { Refusal, largest_answer }
import ../rules/busking_set { BuskingSet }
import ../state/game
import ./focus
import ./pack_up { PackUpLine }
import ./reckoning { Reckoning }

pub view SetPanel(playing: BuskingSet) {
  <PackUpLine street={playing.street} detail="a set of {playing.length}"/>
  if playing.is_warned {
    <p class="alert warning unkept" role="status">
      "A handful couldn't be sounded, so this set won't be kept."
    </p>
  }
  match playing.phase {
    :between | :passing => <Passing playing={playing}/>
    :answering => <Question/>
    :looking => <Reckoning played={playing}/>
  }
}

view Passing(playing: BuskingSet) {
  <hgroup>
    <h2 id="heading" tabindex="-1">"Passerby {playing.come} of {playing.length}"</h2>
    <p>"Keep a running total in your head. Junk is worthless, and a bounce isn't another coin."</p>
  </hgroup>
  <div class="row">
    <button on.click={game.set_paused(not playing.is_paused)}>
      if playing.is_paused {
        <Icon name={icons.play}/>"Carry on"
      } else {
        <Icon name={icons.pause}/>"Pause"
      }
    </button>
    <span class="muted" role="status">
      if playing.is_paused {
        if playing.come < playing.length {
          "The next passerby will wait."
        } else {
          "This is the last passerby."
        }
      }
    </span>
  </div>
}

table reason(refusal: Refusal) -> Text {
  :empty      => "Type the takings first, even if it's a guess."
  :not_digits => "That isn't a whole number in digits. Use only 0 to 9."
  :too_large  => "That's too many. The most you can answer is {largest_answer}."
}

view Question() {
  var typed = ""
  var refusal: Refusal? = none

  fn look_down() {
    answer = answers.read_answer(@typed) catch refused {
      @refusal = refused
      return Window.focus("answer")
    }

    game.look_down_at_set(answer)
    focus.to_heading()
  }

  <h2 id="heading" tabindex="-1">"What did you take?"</h2>
  <form on.submit={look_down()}>
    <label>
      "The takings, in pips"
      <input
        id="answer"
        inputmode="numeric"
        autocomplete="off"
        autofocus
        aria-invalid={@refusal is not none}
        aria-describedby="refusal"
        value={edit @typed}
      />
    </label>
    <button class="primary"><Icon name={icons.eye}/>"Look down"</button>
  </form>
  if @refusal is some(refusal) { <p id="refusal" role="alert">{reason(refusal)}</p> }
}
