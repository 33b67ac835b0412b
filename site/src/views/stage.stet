// The picture of what the busker sees.
import ../rules/drops
import ../state/playback
import ./case { Case }
import ./coin

pub view Stage() {
  <div class="stage">
    <svg viewBox="0 0 640 400" role="img" aria-label="The open guitar case">
      <Case drops={playback.visible} ms={playback.ms}/>
    </svg>
    if not playback.visible.is_empty() {
      <p class="takings">
        if playback.clip?.cue is some(:yours) { "Your version " } else { "In the case " } <b>
          {coin.pips(drops.takings_by(playback.visible, playback.ms))}
        </b>
      </p>
    }
  </div>
}
