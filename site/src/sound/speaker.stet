// Sends sound to the browser. It's behind a port so that page tests can hear what's played.
import browser
import ../rules/drops { Drop }
import ./guitar
import ./synth

pub port Speaker {
  // Replaces whatever is playing. It answers false if this browser can't make sound.
  play(drops: List<Drop>) -> Bool
  stop()
  set_guitar(is_on: Bool)
}

pub data WebSpeaker {}

pub WebSpeaker is Speaker {
  fn play(self, drops: List<Drop>) -> Bool { play_coins(drops) }
  fn stop(self) { stop_coins() }
  fn set_guitar(self, is_on: Bool) { switch_guitar(is_on) }
}

data Voice { source: AudioBufferSourceNode, volume: GainNode }

var audio: AudioContext? = none
var coins: Voice? = none
var strings: Voice? = none

fn play_coins(drops: [Drop]) -> Bool {
  stop_coins()
  context = open_audio() else return false
  sound = synth.render(drops)
  @coins = start(context, buffer_of(sound.left, sound.right), is_looped: false)
  true
}

fn stop_coins() { hush(@coins.take()) }

fn switch_guitar(is_on: Bool) {
  hush(@strings.take())
  if not is_on { return }
  context = open_audio() else return
  samples = guitar.render_loop()
  @strings = start(context, buffer_of(samples, samples), is_looped: true)
}

fn buffer_of(left: [F32], right: [F32]) -> AudioBuffer {
  buffer = AudioBuffer(length: left.size, number_of_channels: 2, sample_rate: synth.sample_rate)
  buffer.copy_to_channel(left, 0)
  buffer.copy_to_channel(right, 1)
  buffer
}

// A browser allows sound only after a click or a key press, so this waits for the first coin.
fn open_audio() -> AudioContext? {
  if @audio is none and window.supports("AudioContext") { @audio = AudioContext() }
  context = try @audio
  wake(context)
  context
}

// A phone suspends the sound for a call, or when its screen locks.
action wake(context: AudioContext) {
  overlap if running

  await context.resume() catch _ {}
}

fn start(context: AudioContext, buffer: AudioBuffer, is_looped: Bool) -> Voice {
  (source, volume) =
    (AudioBufferSourceNode(context, buffer: buffer, loop_value: is_looped), GainNode(context))
  source.connect(volume)
  volume.connect(context.destination)
  source.start()
  Voice { source, volume }
}

// This fades quickly, since a sudden stop would click.
fn hush(voice: Voice?) {
  playing = voice else return
  now = playing.source.context.current_time
  playing.volume.gain.set_target_at_time(0.0, now, 0.015)
  playing.source.stop(now + 0.1)
}
