// The screen where a round or a set is chosen and played.
import ../rules/round { Round }
import ../state/game
import ./choose { ChooseStreet }
import ./listen { Listen }
import ./pack_up { PackUpLine }
import ./review { Review }
import ./set_panel { SetPanel }
import ./summary { Summary }

pub view Count() {
  if game.on_show is :listing(playing) | :review(playing) { <RoundBar playing={playing}/> }
  match game.on_show {
    :another_screen => {}
    :streets => <ChooseStreet/>
    :listing(playing) => <Listen playing={playing}/>
    :review(playing) => <Review playing={playing}/>
    :summary(played) => <Summary played={played}/>
    :set(playing) => <SetPanel playing={playing}/>
  }
}

view RoundBar(playing: Round) {
  <PackUpLine street={playing.street} detail="{playing.place + 1} of {playing.size()}">
    <span class="dots" aria-hidden="true">
      for place in 0..playing.size() {
        result = playing.attempts.get(place)?.is_right()
        <span
          class.now={place == playing.place}
          class.right={result == true}
          class.wrong={result == false}
        >
          if result is some(is_right) {
            if is_right { "✓" } else { "✕" }
          }
        </span>
      }
    </span>
  </PackUpLine>
}
