// What the player sees once they've looked down.
import icons { Icon }
import ../rules/clips { Clip }
import ../rules/kinds { Kind }
import ../rules/marking { Mark }
import ../rules/mixups
import ../rules/round { Attempt, Round }
import ../state/game
import ../state/playback
import ../state/player
import ./amounts
import ./coin { CoinOrHole }
import ./focus
import ./slow { SlowSwitch }

pub fn move_on() {
  game.move_on()
  focus.to_heading()
}

fn verdict(attempt: Attempt) -> Text {
  excess = kinds.total(attempt.listed) - kinds.total(attempt.fell)
  if attempt.is_right() { return "Spot on!" }
  if excess == 0 { return "Right total, but not what fell" }
  amounts.over_or_short(excess)
}

fn one(kind: Kind) -> Text { "{if kind == :anchor { "an" } else { "a" }} {kind.label}" }

fn counted(kind: Kind, times: Int) -> Text {
  if times == 1 { one(kind) } else { "{times} {kind.label}s" }
}

fn mistake_in(mark: Mark, times: Int) -> Text {
  match (mark.fell, mark.listed) {
    (some(fell), some(listed)) if times == 1 => "You took {one(fell)} for {one(listed)}."
    (some(fell), some(listed)) => "You took {counted(fell, times)} for {listed.label}s."
    (some(fell), none) => "You missed {counted(fell, times)}."
    (none, some(listed)) => "You listed {counted(listed, times)} too many."
    (none, none) => panic("every mark is about something")
  }
}

pub view Review(playing: Round) {
  attempt = playing.attempts.last() else return

  <div class="row">
    <h2 id="heading" tabindex="-1" class.right={attempt.is_right()}>{verdict(attempt)}</h2>
    <button class="primary end" on.click={move_on()}>
      if playing.is_last() { "Finish the round" } else { "Next handful" }
    </button>
  </div>
  <SlowSwitch/>
  <Comparison attempt={attempt}/>
  if not attempt.is_right() {
    marks = attempt.marks()
    <ul class="list mistakes">
      for i, mark in mixups.mistakes(marks) key i {
        <Mistake
          mark={mark}
          times={mixups.times_marked(marks, mark.fell, mark.listed)}
          real={playing.real_clip()}
        />
      }
    </ul>
  }
}

// The two lists, lined up so that each name is under the thing that it was meant for.
view Comparison(attempt: Attempt) {
  live marks = attempt.marks()

  <div class="comparison">
    <div class="row real">
      <button class.playing={playback.is_playing(:real)} on.click={game.hear_handful()}>
        <Icon name={icons.play}/>"What fell"
      </button>
      <b class="end">{amounts.pips(kinds.total(attempt.fell))}</b>
    </div>
    <ol class="marks">
      for i, mark in @marks key i {
        <li class.right={mark.is_right()}>
          <Slot kind={mark.fell}/>
          <span
            class="sign"
            role="img"
            aria-label={
              if mark.is_right() { "was rightly listed as" } else { "was wrongly listed as" }
            }
          >
            <Icon name={if mark.is_right() { icons.check } else { icons.x }}/>
          </span>
          <Slot kind={mark.listed}/>
        </li>
      }
    </ol>
    <div class="row yours">
      <button class.playing={playback.is_playing(:yours)} on.click={game.hear_version()}>
        <Icon name={icons.play}/>"Your version"
      </button>
      <b class="end">{amounts.pips(kinds.total(attempt.listed))}</b>
    </div>
  </div>
}

view Slot(kind: Kind?) {
  <span class="slot">
    <CoinOrHole kind={kind}/>
    <small>{kind?.label else "none"}</small>
  </span>
}

view Mistake(mark: Mark, times: Int, real: Clip) {
  <li>
    <span>{mistake_in(mark, times)}</span>
    if mixups.pair_in(mark) is some(pair) {
      <button
        class="small end"
        aria-label="Compare {pair.label()}"
        class.playing={playback.is_playing(:pair(pair))}
        on.click={playback.hear_pair(pair, left_in_case: real)}
      >
        <Icon name={icons.ear}/>"Compare"
      </button>
    } else if (if mark.fell is none { mark.listed } else { mark.fell }) is some(kind) {
      <button
        class="small end"
        aria-label="Hear the {kind.label} alone"
        class.playing={playback.is_playing(:alone(kind))}
        on.click={player.hear_alone(kind, left_in_case: real)}
      >
        <Icon name={icons.ear}/>"Hear it alone"
      </button>
    }
  </li>
}
