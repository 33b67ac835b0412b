// The voiceprints that go under the stage.
import ../rules/clips { Clip }
import ../rules/drops { Drop }
import ../rules/round { Round }
import ../rules/tones
import ../state/playback
import ./voiceprint { Voiceprint }

// Every kind alone fits in this time, so their prints share a scale.
const shortest_span_ms = 3200

// site/layouts.css has the same query, and gives the reasons for it.
const small_window = "(max-width: 30rem), (max-height: 34rem)"

var is_window_small = false

task follow_window_size {
  loop {
    @is_window_small = Window.matches_media(small_window)
    await Window.wait_for(["resize"])
  }
}

fn names_of(handful: [Drop]) -> Text { handful.map(drop => drop.kind.label).join(", ") }

// The two share a scale, so that each mistake is straight under what really fell. During a slow
// replay both are spaced out, so that the playhead meets each landing and bounce as it sounds.
pub view BothPrints(playing: Round) {
  live real = playing.real_clip(pace: playback.playing_pace)
  live yours = playing.version_clip(pace: playback.playing_pace)
  live span_ms = max(@real.length_ms(), @yours.length_ms())

  <div class="prints">
    <Lane clip={@real} span_ms={@span_ms} title="what fell"/>
    <Lane clip={@yours} span_ms={@span_ms} title="your version"/>
  </div>
}

view Lane(clip: Clip, span_ms: Int, title: Str) {
  <figure class="lane">
    <Voiceprint
      drops={clip.visible()}
      span_ms={span_ms}
      playhead_ms={if playback.is_playing(clip.cue) { playback.ms } else { none }}
      frame={if @is_window_small { :phone } else { :paired }}
      label="Voiceprint of {title}: {names_of(clip.visible())}"
    />
    <figcaption>{title}</figcaption>
  </figure>
}

// The print of whatever is in the case.
pub view LatestPrint() {
  <figure class="prints">
    <Voiceprint
      drops={playback.visible}
      span_ms={max(shortest_span_ms, tones.silent_ms(playback.visible))}
      playhead_ms={if playback.play.running { playback.ms } else { none }}
      frame={:single}
      label="Voiceprint: {if playback.visible.is_empty() { "nothing yet" } else { names_of(playback.visible) }}"
    />
    <figcaption>
      if playback.visible.is_empty() {
        "Drop a coin, and its voiceprint appears here."
      } else {
        "Streaks are tones and ticks are bounces. However hard the drop, the tones stay put."
      }
    </figcaption>
  </figure>
}
