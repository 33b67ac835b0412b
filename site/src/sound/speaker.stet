// Sends sound to the browser. It's behind a port so that page tests can hear what's played.
import browser
import ../rules/drops { Drop }
import ./synth

pub port Speaker {
  // Replaces whatever is playing. It answers false if this browser can't make sound.
  play(drops: List<Drop>) -> Bool
  stop()
}

pub data WebSpeaker {}

pub WebSpeaker is Speaker {
  fn play(self, drops: List<Drop>) -> Bool {
    hush()
    context = open_audio() else return false
    sound = synth.render(drops)
    buffer =
      AudioBuffer(length: sound.left.size, number_of_channels: 2, sample_rate: synth.sample_rate)
    buffer.copy_to_channel(sound.left, 0)
    buffer.copy_to_channel(sound.right, 1)
    start(context, buffer)
    true
  }

  fn stop(self) { hush() }
}

data Voice { source: AudioBufferSourceNode, volume: GainNode }

var audio: AudioContext? = none
var voice: Voice? = none

// A browser allows sound only after a click or a key press, so this waits for the first coin.
fn open_audio() -> AudioContext? {
  if @audio is none and window.supports("AudioContext") { @audio = AudioContext() }
  context = try @audio
  wake(context)
  context
}

// A phone suspends the sound for a call, or when its screen locks.
action wake(context: AudioContext) {
  overlap if running

  await context.resume() catch _ {}
}

fn start(context: AudioContext, buffer: AudioBuffer) {
  (source, volume) = (AudioBufferSourceNode(context, buffer: buffer), GainNode(context))
  source.connect(volume)
  volume.connect(context.destination)
  source.start()
  @voice = Voice { source, volume }
}

// This fades quickly, since a sudden stop would click.
fn hush() {
  playing = @voice.take() else return
  now = playing.source.context.current_time
  playing.volume.gain.set_target_at_time(0.0, now, 0.015)
  playing.source.stop(now + 0.1)
}
