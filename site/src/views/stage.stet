// The picture of what the busker sees. The street is drawn above the case, and the view slides from
// one to the other. site/layouts.css places and crops it, by the shape of its viewBox.
import ../rules/drops
import ../state/game
import ../state/playback
import ./amounts
import ./case { Case }
import ./people { Passerby }
import ./street { StreetScene }

pub view Stage() {
  live has_coins = not playback.visible.is_empty()
  live is_looking_up = game.on_show is not :another_screen and not @has_coins
  live place: Int? = match game.on_show {
    :listing(playing) => playing.place
    :set(playing) => playing.come - 1
    else => none
  }

  <div class="stage">
    <svg
      viewBox="0 0 640 400"
      preserveAspectRatio="xMidYMax slice"
      role="img"
      aria-label={if @is_looking_up { game.street.label } else { "The open guitar case" }}
    >
      <g class="view" class.up={@is_looking_up}>
        <Case drops={playback.visible} ms={playback.ms}/>
        <g transform="translate(0 -400)">
          <StreetScene street={game.street}/>
          if playback.is_playing(:unseen)
              and playback.clip is some(clip)
              and @place is some(place) {
            <Passerby
              number={place + Int(game.street)}
              ms={playback.ms}
              crossing_ms={clip.length_ms()}
            />
          }
        </g>
      </g>
    </svg>
    if @has_coins { <Takings/> }
  </div>
}

view Takings() {
  <p class="takings">
    match playback.clip?.cue {
      some(:yours) => "Your version "
      some(:passerby(number)) => "Passerby {number} gave "
      else => "In the case "
    }
    <b>{amounts.pips(drops.takings_by(playback.visible, playback.ms))}</b>
  </p>
}
