// Sends sound to the browser. It's behind a port so that page tests can hear what's played.
import browser
import ../rules/drops { Drop }
import ./guitar
import ./synth

pub port Speaker {
  // Replaces whatever is playing. It answers false if this browser can't make sound.
  play(drops: List<Drop>) -> Bool
  stop()

  // If the browser has its sound halted, how long after the start of what was last played.
  halted_at_ms() -> Int?

  // It answers whether the guitar is now playing.
  set_guitar(is_on: Bool) -> Bool
}

pub data WebSpeaker {}

pub WebSpeaker is Speaker {
  fn play(self, drops: List<Drop>) -> Bool { play_coins(drops) }
  fn stop(self) { stop_coins() }
  fn halted_at_ms(self) -> Int? { coins_halted_at_ms() }
  fn set_guitar(self, is_on: Bool) -> Bool { switch_guitar(is_on) }
}

data Voice { source: AudioBufferSourceNode, volume: GainNode, start_seconds: F64 }

var audio: AudioContext? = none
var coins: Voice? = none
var strings: Voice? = none

fn play_coins(drops: [Drop]) -> Bool {
  stop_coins()
  sound = synth.render(drops)
  @coins = start(sound.left, sound.right, is_looped: false)
  @coins is not none
}

fn stop_coins() { hush(@coins.take()) }

// A context that has yet to start isn't running either, but its clock is still at zero.
fn coins_halted_at_ms() -> Int? {
  voice = try @coins
  context = voice.source.context
  if context.state == :running or context.current_time == 0.0 { return none }
  ((context.current_time - voice.start_seconds) * 1000.0).to_int()
}

fn switch_guitar(is_on: Bool) -> Bool {
  hush(@strings.take())
  if not is_on { return false }
  samples = guitar.render_loop()
  @strings = start(samples, samples, is_looped: true)
  @strings is not none
}

// Each call has a catch of its own, since the browser's error would otherwise be a panic, and undo
// the player's step.
fn start(left: [F32], right: [F32], is_looped: Bool) -> Voice? {
  context = try open_audio()
  buffer = try buffer_of(left, right)
  source = AudioBufferSourceNode(context, buffer: buffer, loop_value: is_looped) catch _ {
    return none
  }

  volume = GainNode(context) catch _ { return none }
  source.connect(volume) catch _ { return none }
  volume.connect(context.destination) catch _ { return none }
  source.start() catch _ { return none }
  Voice { source, volume, start_seconds: context.current_time }
}

fn buffer_of(left: [F32], right: [F32]) -> AudioBuffer? {
  buffer = AudioBuffer(
    length: left.size,
    number_of_channels: 2,
    sample_rate: synth.sample_rate,
  ) catch _ {
    return none
  }

  buffer.copy_to_channel(left, 0) catch _ { return none }
  buffer.copy_to_channel(right, 1) catch _ { return none }
  buffer
}

// A browser allows sound only after a click or a key press, so this waits for the first coin.
fn open_audio() -> AudioContext? {
  if @audio is none and window.supports("AudioContext") {
    @audio = AudioContext() catch _ { return none }
  }

  context = try @audio
  wake(context)
  context
}

// A phone suspends the sound for a call, or when its screen locks.
action wake(context: AudioContext) {
  overlap if running

  await context.resume() catch _ {}
}

// This fades quickly, since a sudden stop would click. If either the fade or the stop fails, the
// other still silences it.
fn hush(voice: Voice?) {
  playing = voice else return
  now = playing.source.context.current_time
  _ = playing.volume.gain.set_target_at_time(0.0, now, 0.015) catch _ {}
  playing.source.stop(now + 0.1) catch _ {}
}
