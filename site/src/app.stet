import widgets/dialog
import widgets/tabs
import ./rules/busking_set { BuskingSet, Finished }
import ./rules/clips { Clip }
import ./rules/progress { Progress }
import ./rules/round { Marked, Round }
import ./sound/speaker { Speaker, WebSpeaker }
import ./state/crowd { Crowd, RandomCrowd }
import ./state/game { Screen }
import ./state/playback
import ./state/player
import ./views/count { Count }
import ./views/keys { KeysButton, KeysHint }
import ./views/learn { Learn }
import ./views/legend { Legend }
import ./views/mixups_screen { MixupsScreen }
import ./views/prints { BothPrints, LatestPrint }
import ./views/stage { Stage }

with Speaker = WebSpeaker {}, Crowd = RandomCrowd {}

// Until the player looks down, a handful's drops go only to the speaker. No view can get them by
// asking for the sound, or by looking down on a copy of the round or the set.
claim never uses Clip.audible except [playback.send_to_speaker]
claim never uses Round.look_down except [game.mark_handful]
claim never uses BuskingSet.bring_next except [game.bring_next]
claim never uses BuskingSet.look_down except [game.answer_set]

// Each handful that's marked has to be handed in once, and that's the only way for one to be saved.
claim never uses Marked.hand_in except [player.record]
claim never uses Progress.record except [player.record]

// So it is with a set.
claim never uses Finished.hand_in except [player.record_set]
claim never uses Progress.record_set except [player.record_set]

// Only a landing makes a kind heard.
claim never uses Progress.hear except [player.record_landing]

claim never uses Storage.set except [
  player.record_landing,
  player.record,
  player.record_score,
  player.record_set,
  player.forget_mixups,
]

// Only a whole round has a score.
claim before player.record_score(_, score) {
  Round.is_last returned true and Round.score returned score
}

// Mix-ups are forgotten only once the player has said yes.
claim before player.forget_mixups() { dialog.confirm returned true }
claim never uses Progress.forget_mixups except [player.forget_mixups]

view Page() {
  <div class="page dark" on.keydown={keys.press(event)}>
    <header class="masthead">
      <h1>"Count the Busker's Coins"</h1>
      <KeysButton/>
      <label class="guitar">
        <input
          type="checkbox"
          role="switch"
          checked={playback.is_guitar_on}
          on.change={playback.set_guitar(checked)}
        />
        "Guitar"
      </label>
      <tabs.Tabs
        id="screens"
        aria-label="Screens"
        items={Screen.all}
        selected={game.screen}
        on.select={game.show(value)}
      >
        view label(screen) { {screen.label} }
      </tabs.Tabs>
    </header>
    if playback.has_no_sound {
      <p class="alert warning" role="alert">
        "This browser can't make sound, and the game needs it."
      </p>
    }
    <main class="board">
      <Stage/>
      <tabs.Panel id="screens" class="panel">
        match game.screen {
          :learn => <Learn/>
          :count => <Count/>
          :mixups => <MixupsScreen/>
        }
      </tabs.Panel>
      <UnderStage/>
    </main>
    <dialog.ConfirmDialog/>
  </div>
}

view UnderStage() {
  match game.on_show {
    :another_screen => <LatestPrint/>
    :streets | :summary(_) => if not playback.visible.is_empty() { <LatestPrint/> }
    :listing(_) => <KeysHint/>
    :review(playing) => <BothPrints playing={playing}/>

    // In one print, a set's handfuls would all be on top of each other.
    :set(playing) => <Legend street={playing.street}/>
  }
}
