#!/usr/bin/env node
// Plays sets on the built page in real time, with the browser's own timers and audio.
import assert from "node:assert/strict"
import { after, describe, test } from "node:test"
import { launch } from "./support/chromium.mjs"

const browser = await launch(process.env.SITE)
after(() => browser.close())

// This runs in the page before its own script, and keeps each sound that's started.
function setUp() {
  localStorage.progress = JSON.stringify({ heard: ["pip", "tern", "sol", "button"] })
  window.sources = []
  const start = AudioBufferSourceNode.prototype.start
  AudioBufferSourceNode.prototype.start = function () {
    sources.push(this)
    start.call(this)
    this.startTime = this.context.currentTime
  }
}

// Runs `interruption` in the page once `when` holds, which is otherwise as the second of three
// handfuls starts.
async function playSet(t, interruption, when = "sources.length == 2") {
  const tab = await browser.open(`(${setUp})()`)
  t.after(() => tab.close())
  for (const label of ["Count", "Play a set"]) await tab.click(label)
  await tab.until(when)
  await tab.run(`{ const audio = sources[1].context; ${interruption} }`)
  await tab.until(`document.querySelector("#answer:focus") != null`)
  await tab.run(`document.execCommand("insertText", false, "9999")`)
  await tab.click("Look down")
  await tab.until(`document.querySelector(".gifts") != null`)
  return tab.run(`({
    sounds: sources.length,
    saved: JSON.parse(localStorage.progress).sets?.length ?? 0,
    isWarned: document.querySelector(".unkept") != null,
  })`)
}

// The last handful has played for this many times its own length.
const lastIsPast = (share) =>
  `sources.slice(2).some((it) => it.context.currentTime > it.startTime + ${share} * it.buffer.duration)`

describe("a set", { concurrency: true }, () => {
  test("is kept if its sound runs on", async (t) => {
    assert.deepEqual(await playSet(t, ""), { sounds: 3, saved: 1, isWarned: false })
  })

  for (const interruption of ["audio.suspend()", "audio.close()"]) {
    test(`isn't kept after ${interruption}`, async (t) => {
      assert.deepEqual(await playSet(t, interruption), { sounds: 3, saved: 0, isWarned: true })
    })
  }

  test("isn't kept if it's halted partway through a handful", async (t) => {
    const result = await playSet(t, "audio.suspend()", lastIsPast(0.3))
    assert.deepEqual(result, { sounds: 3, saved: 0, isWarned: true })
  })

  test("is kept if it's halted as soon as a handful has rung out", async (t) => {
    const result = await playSet(t, "audio.suspend()", lastIsPast(1.01))
    assert.deepEqual(result, { sounds: 3, saved: 1, isWarned: false })
  })
})
