// This runs in the page before its own script. The page gets the browser's real audio engine, but it
// plays into a recording, and its clock moves only when a test listens.
{
  // Most devices run at this rate, and the synthesizer doesn't, so the browser has to convert.
  const rate = 48_000
  const longestSeconds = 24
  const resume = OfflineAudioContext.prototype.resume
  const contexts = []
  let rendering

  const ear = (window.ear = { isAwake: false, sourcesPlaying: 0 })

  window.AudioContext = class extends OfflineAudioContext {
    constructor() {
      super(2, rate * longestSeconds, rate)
      contexts.push(this)
    }

    async resume() {
      ear.isAwake = true
    }
  }

  const start = AudioBufferSourceNode.prototype.start
  AudioBufferSourceNode.prototype.start = function (...args) {
    ear.sourcesPlaying += 1
    this.addEventListener("ended", () => (ear.sourcesPlaying -= 1))
    start.apply(this, args)
  }

  const run = () => (rendering ? resume.call(contexts[0]) : (rendering = contexts[0].startRendering()))

  ear.listenUntil = async (seconds) => {
    if (contexts.length != 1) throw Error(`the page opened ${contexts.length} audio contexts`)
    if (!ear.isAwake) throw Error("the page left its audio suspended")
    const paused = contexts[0].suspend(seconds)
    run()
    await paused
  }

  // Each channel's samples up to this time, in base64.
  ear.recordUntil = async (seconds) => {
    await ear.listenUntil(seconds)
    run()
    const buffer = await rendering
    const [left, right] = [0, 1].map((channel) => {
      const bytes = new Uint8Array(buffer.getChannelData(channel).slice(0, seconds * rate).buffer)
      return btoa(Array.from(bytes, (byte) => String.fromCharCode(byte)).join(""))
    })
    return { rate, left, right }
  }
}
