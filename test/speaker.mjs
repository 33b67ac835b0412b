#!/usr/bin/env node
// Plays the built page through its real speaker, and measures what comes out of Chromium's audio
// engine. Times are in seconds.
import assert from "node:assert/strict"
import { readFileSync } from "node:fs"
import { after, test } from "node:test"
import { launch } from "./support/chromium.mjs"

// These are written out again on purpose.
const pitches = {
  Pip: [3520, 5980, 8350],
  Clover: [2490, 4310, 6810],
  Tern: [1810, 3130, 7080],
  Moon: [1320, 1327, 3560, 5430],
  Anchor: [880, 1530, 2110, 4650],
  Sol: [587, 1420, 2770, 4980],
  Button: [720, 1170, 2340],
  Washer: [1080, 2630, 2890, 6200],
}

const landing = 0.26
const guitarLoop = 9.6

// This player has heard every kind, and has taken a Pip for a Sol.
const progress = JSON.stringify({
  heard: Object.keys(pitches).map((name) => name.toLowerCase()),
  recent: [{ fell: ["pip"], listed: ["sol"] }],
})

const ear = readFileSync(new URL("support/ear.js", import.meta.url), "utf8")
const faults = readFileSync(new URL("support/faults.js", import.meta.url), "utf8")
const browser = await launch(process.env.SITE)
after(() => browser.close())

async function open(t, setUp = "") {
  const tab = await browser.open(`${ear}; localStorage.progress = '${progress}'; ${setUp}`)
  t.after(() => tab.close())
  return tab
}

async function clickAt(tab, time, label) {
  await tab.run(`ear.listenUntil(${time})`)
  await tab.click(label)
}

// Each ear is a function that gives its samples between two times.
async function recordUntil(tab, end) {
  const { rate, left, right } = await tab.run(`ear.recordUntil(${end})`)
  const decode = (base64) => {
    const samples = new Float32Array(Uint8Array.from(Buffer.from(base64, "base64")).buffer)
    return (from, to) => ({ rate, samples: samples.subarray(from * rate, to * rate) })
  }
  return { left: decode(left), right: decode(right) }
}

function peak({ samples }) {
  assert(samples.length > 0)
  return samples.reduce((most, sample) => Math.max(most, Math.abs(sample)), 0)
}

// The amplitude of one pitch, by Goertzel's method.
function level({ samples, rate }, hertz) {
  const twiceCos = 2 * Math.cos((2 * Math.PI * hertz) / rate)
  let [a, b] = [0, 0]
  for (const sample of samples) [a, b] = [sample + twiceCos * a - b, a]
  return (2 * Math.sqrt(a * a + b * b - twiceCos * a * b)) / samples.length
}

function assertSilent(sound, from, to) {
  assert.deepEqual([peak(sound.left(from, to)), peak(sound.right(from, to))], [0, 0])
}

function assertNear(value, wanted, share) {
  assert(Math.abs(value / wanted - 1) <= share, `${value} isn't within ${share} of ${wanted}`)
}

for (const [name, tones] of Object.entries(pitches)) {
  test(`the ${name} lands on time, once, with its own tones in both ears`, async (t) => {
    const tab = await open(t)
    await tab.click(`Hear the ${name}`)
    const sound = await recordUntil(tab, 7)
    assertSilent(sound, 0, landing - 0.001)
    assertSilent(sound, 3.5, 7)
    for (const side of [sound.left, sound.right]) {
      assert(peak(side(landing, landing + 0.005)) > 0.2)

      // A button has died away too soon for its pitches to be any sharper than this.
      const [ring, apart] = [side(landing, landing + 0.1), name == "Button" ? 0.06 : 0.03]
      for (const hertz of tones) {
        for (const beside of [hertz * (1 - apart), hertz * (1 + apart)]) {
          assert(level(ring, hertz) > 1.5 * level(ring, beside), `${hertz} Hz doesn't stand out`)
        }
      }
    }
  })
}

// The figure is the one that synth.tests has for a Moon at this force.
test("a coin is as loud as the synthesizer made it", async (t) => {
  const tab = await open(t)
  await tab.click("Hear the Moon")
  assertNear(peak((await recordUntil(tab, 1)).left(0, 1)), 0.344, 0.05)
})

// Each lands 35% of the way to its side, which is cot(37.1°) as loud in that ear as in the other.
test("a pair's first coin is on the left, and its second on the right", async (t) => {
  const tab = await open(t)
  await tab.click("Mix-ups")
  await tab.click("Compare Pip and Sol")
  const { left, right } = await recordUntil(tab, 2)
  assertNear(peak(left(0, 1.5)) / peak(right(0, 1.5)), 1.32, 0.01)
  assertNear(peak(right(1.6, 2)) / peak(left(1.6, 2)), 1.32, 0.01)
})

// A version's imagined things come 1.14 seconds apart when it's slow, and a Sol rings for three.
test("a slow version of eight Sols is played whole, though the switch goes off", async (t) => {
  const tab = await open(t)
  const steps = ["Count", "Start busking", ...Array(8).fill("Add Sol"), "Slow replays", "Look down"]
  for (const label of [...steps, "Your version"]) await tab.click(label)
  await clickAt(tab, 2, "Slow replays")
  const sound = await recordUntil(tab, 15)
  const { rate, samples } = sound.left(0, 15)
  const end = samples.findLastIndex((sample) => sample != 0) / rate
  assert(11 < end && end < 14, `it ended at ${end}`)
  assert(peak({ samples }) < 0.9)
  for (let fromLast = 0; fromLast < 5; fromLast++) {
    const at = end - 3.125 - 1.14 * fromLast
    assert(peak(sound.left(at - 0.01, at + 0.03)) > 1.5 * peak(sound.left(at - 0.05, at - 0.01)))
  }
})

for (const label of ["Hear the Pip", "Count"]) {
  test(`"${label}" fades the last coin out, and stops it`, async (t) => {
    const tab = await open(t)
    await tab.click("Hear the Sol")
    await clickAt(tab, 0.4, label)
    const sound = await recordUntil(tab, 1)
    const ringing = peak(sound.left(0.39, 0.4))
    assert(ringing > 0.1)
    assert(peak(sound.left(0.403, 0.41)) > ringing / 2, "it was cut off with a click")
    assert(peak(sound.left(0.48, 0.5)) < ringing / 100, "it wasn't faded")
    assertSilent(sound, 0.51, 0.65)
    assert.equal(level(sound.left(0.66, 0.76), 3520) > 0.01, label == "Hear the Pip")
  })
}

test("the guitar loops under the coins and across screens, until it's switched off", async (t) => {
  const tab = await open(t)
  await tab.click("Guitar")
  await clickAt(tab, 3, "Hear the Sol")
  await clickAt(tab, 4, "Mix-ups")
  await clickAt(tab, 20, "Guitar")
  const sound = await recordUntil(tab, 21)
  assert(level(sound.left(3.26, 3.36), 587) > 0.05)
  for (const side of [sound.left, sound.right]) {
    assert(level(side(0, 0.3), 220) > 0.01, "its first note isn't an A")
    for (const from of [0, 5, 9]) {
      const again = from + guitarLoop
      assertNear(peak(side(again, again + 0.5)), peak(side(from, from + 0.5)), 0.01)
    }
  }

  assertSilent(sound, 20.11, 21)
  await tab.until("ear.sourcesPlaying == 0")
})

test("switching the guitar off leaves a coin ringing", async (t) => {
  const tab = await open(t)
  await tab.click("Guitar")
  await tab.click("Hear the Sol")
  await clickAt(tab, 0.4, "Guitar")
  assert(level((await recordUntil(tab, 1)).left(0.6, 0.7), 587) > 0.05)
})

test("sound that a phone has suspended comes back with the next coin", async (t) => {
  const tab = await open(t)
  await tab.click("Hear the Sol")
  await tab.run("ear.listenUntil(1).then(() => { ear.isAwake = false })")
  await tab.click("Hear the Pip")
  assert(level((await recordUntil(tab, 2)).left(1.26, 1.36), 3520) > 0.01)
})

test("a browser with no audio says so", async (t) => {
  const tab = await open(t, "delete window.AudioContext")
  await tab.click("Guitar")
  await tab.click("Hear the Pip")
  await tab.until(`document.querySelector("[role=alert]")?.textContent.includes("can't make sound")`)
})

const noSound = "This browser can't make sound, and the game needs it."
const textsOf = (tab, selector) =>
  tab.run(`Array.from(document.querySelectorAll("${selector}"), (it) => it.textContent.trim())`)

test("the guitar says so too", async (t) => {
  const tab = await open(t, "delete window.AudioContext")
  await tab.click("Guitar")
  assert.deepEqual(await textsOf(tab, "[role=alert]"), [noSound])
})

test("a browser that refuses to open its audio says so, and a round still starts", async (t) => {
  const tab = await open(t, `window.AudioContext = function () { throw Error("refused") }`)
  for (const label of ["Count", "Start busking"]) await tab.click(label)
  assert.deepEqual(await textsOf(tab, "[role=alert], h2"), [noSound, "What fell?"])
})

test("a handful is saved once, even if the audio fails as the player looks down", async (t) => {
  const tab = await open(t)
  const newlySaved = () => tab.run("JSON.parse(localStorage.progress).recent.length - 1")
  for (const label of ["Count", "Start busking", "Add Pip"]) await tab.click(label)
  await tab.run(`void (AudioScheduledSourceNode.prototype.connect = () => { throw Error("lost") })`)
  await tab.click("Look down")
  await tab.until(`document.querySelector(".comparison") != null`)
  assert.deepEqual([await newlySaved(), await textsOf(tab, "[role=alert]")], [1, [noSound]])

  await tab.run("delete AudioScheduledSourceNode.prototype.connect")
  await tab.click("What fell")
  assert.deepEqual([await newlySaved(), await textsOf(tab, "[role=alert]")], [1, []])
})

// Switches the guitar and plays a handful, with one of the browser's calls throwing every time.
// Returns all of the calls that the page made.
async function playWithBroken(t, call) {
  const tab = await open(t, `${faults}; faults.broken = ${JSON.stringify(call)}`)
  const assertWarnedIfSilent = async (label) => {
    const before = await tab.run("ear.sourcesPlaying")
    await tab.click(label)
    const isSilent = (await tab.run("ear.sourcesPlaying")) == before
    assert.deepEqual(await textsOf(tab, "[role=alert]"), isSilent ? [noSound] : [], label)
  }

  await assertWarnedIfSilent("Guitar")
  for (const label of ["Guitar", "Count"]) await tab.click(label)
  await assertWarnedIfSilent("Start busking")
  await tab.click("Add Pip")
  await assertWarnedIfSilent("Look down")
  await assertWarnedIfSilent("Next handful")
  assert.deepEqual(await textsOf(tab, ".where"), ["Quiet Lane, 2 of 5"])
  assert.equal(await tab.run("JSON.parse(localStorage.progress).recent.length"), 2)
  return tab.run("[...faults.called]")
}

test("whichever audio call throws, the round goes on, and any silence is explained", async (t) => {
  const calls = await playWithBroken(t, null)
  assert(calls.includes("AudioContext") && calls.includes("AudioScheduledSourceNode.stop"))
  for (const call of calls) await t.test(call, (t) => playWithBroken(t, call))
})
