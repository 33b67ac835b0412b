// The picture of what the busker sees.
import ../rules/drops
import ../state/playback
import ./case { Case }
import ./coin

pub view Stage() {
  live shown = playback.clip?.drops else []

  <div class="stage">
    <svg viewBox="0 0 640 400" role="img" aria-label="The open guitar case">
      <Case drops={@shown} ms={playback.ms}/>
    </svg>
    if not @shown.is_empty() {
      <p class="takings">
        "In the case " <b>{coin.pips(drops.takings_by(@shown, playback.ms))}</b>
      </p>
    }
  </div>
}
