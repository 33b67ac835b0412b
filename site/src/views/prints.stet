// The voiceprints that go under the stage.
import ../rules/drops { Drop }
import ../rules/tones
import ../state/playback
import ./voiceprint { Voiceprint }

// Every kind alone fits in this time, so their prints share a scale.
const shortest_span_ms = 3200

pub fn names_of(handful: [Drop]) -> Text { handful.map(drop => drop.kind.label).join(", ") }

// The print of whatever is in the case.
pub view LatestPrint() {
  <figure class="prints">
    <Voiceprint
      drops={playback.visible}
      span_ms={max(shortest_span_ms, tones.silent_ms(playback.visible))}
      playhead_ms={if playback.sounding is none { none } else { playback.ms }}
      height={200.0}
      label="Voiceprint: {if playback.visible.is_empty() { "nothing yet" } else { names_of(playback.visible) }}"
    />
    <figcaption>
      if playback.visible.is_empty() {
        "Drop a coin, and its voiceprint appears here."
      } else {
        "Streaks are tones and ticks are bounces. However hard the drop, the tones stay put."
      }
    </figcaption>
  </figure>
}
