// The switch that goes wherever a handful can be replayed.
import ../state/playback

pub view SlowSwitch() {
  live is_on = playback.replay_pace == :slow

  <label>
    // A checkbox only knows Space, and a set can be worked by Tab and Enter.
    <input
      type="checkbox"
      role="switch"
      checked={@is_on}
      on.change={playback.set_slow_replays(checked)}
      on.keydown.enter={if not event.repeat { playback.set_slow_replays(not @is_on) }}
    />
    "Slow replays"
  </label>
}
