#!/usr/bin/env node
// Ends Chromium's GPU process, which wipes every canvas, and looks at the picture that comes back.
import assert from "node:assert/strict"
import { createHash } from "node:crypto"
import { test } from "node:test"
import { until, withTab } from "./lib/chromium.mjs"

// At ten frames a second, each frame is six ticks of the game.
function wait(tab, time) {
  return tab.run(async frames => {
    await frameAfter(0)
    for (let frame = 0; frame < frames; frame++) await frameAfter(100)
  }, time / 100)
}

function click(tab, label) {
  return tab.run(label => {
    const buttons = [...document.querySelectorAll("button")]
    buttons.find(button => (button.ariaLabel ?? button.textContent) === label).click()
  }, label)
}

// Each turn is a time to push and then a time to hold.
async function takeTurns(tab, turns) {
  for (const [push, hold] of turns) {
    await wait(tab, push)
    await tab.send("Input.dispatchKeyEvent", { type: "keyDown", key: " " })
    await wait(tab, hold)
    await tab.send("Input.dispatchKeyEvent", { type: "keyUp", key: " " })
  }
}

function figures(tab) {
  return tab.run(() => [...document.querySelectorAll(".figures dd")].map(dd => dd.textContent))
}

async function restartGraphics(tab) {
  await tab.run(() => {
    window.isBack = false
    document.querySelector("canvas").oncontextrestored = () => { window.isBack = true }
  })

  await tab.toBrowser("Browser.crashGpuProcess")
  await until(() => tab.run(() => frameAfter(0).then(() => isBack)), "the picture is back")
}

// Nothing but the boat has the brass of its mast.
function isBoatDrawn(tab) {
  return tab.run(() => {
    const canvas = document.querySelector("canvas")
    const pen = new OffscreenCanvas(canvas.width, canvas.height).getContext("2d")
    pen.drawImage(canvas, 0, 0)
    const { data } = pen.getImageData(0, 0, canvas.width, canvas.height)
    return new Uint32Array(data.buffer).includes(0xff6bcff3)
  })
}

test("the boat is drawn after the graphics restart in a pause", () => withTab(async tab => {
  await click(tab, "Start pushing")
  await wait(tab, 2000)
  await click(tab, "Pause")
  assert(await isBoatDrawn(tab))
  await restartGraphics(tab)
  await wait(tab, 4000)
  await click(tab, "Carry on")
  await wait(tab, 100)
  assert(await isBoatDrawn(tab), "the boat has gone")
}))

// The picture's pixels, and all the words, gauges and diagrams over it.
async function sight(tab) {
  const picture = await tab.run(() => document.querySelector("canvas").toDataURL())
  const pixels = createHash("sha256").update(picture).digest("hex")
  return { pixels, page: await tab.run(() => document.querySelector("main").innerHTML) }
}

const leakyTurns = [[5500, 2100], [4900, 2100]]

const scenes = {
  "on the briefing": tab => wait(tab, 1000),
  "with a scraped boat in the basement": async tab => {
    await click(tab, "Start pushing")
    await takeTurns(tab, leakyTurns)
    await wait(tab, 2000)
    await click(tab, "Pause")
    assert.deepEqual(await figures(tab), ["96.8%", "2"])
  },
  "with a scraped boat on the pond": async tab => {
    await click(tab, "Start pushing")
    await takeTurns(tab, leakyTurns)
    await wait(tab, 20_000)
    await click(tab, "Launch her")
    await wait(tab, 100)
    assert.deepEqual(await figures(tab), ["90.2%", "4", "0%"])
  },
}

// No time passes in the game meanwhile, so this covers all that's drawn, however it's kept.
for (const [scene, setScene] of Object.entries(scenes)) {
  test(`each restart brings back the same picture ${scene}`, () => withTab(async tab => {
    await setScene(tab)
    await wait(tab, 0)
    const before = await sight(tab)
    for (let restart = 0; restart < 2; restart++) {
      await restartGraphics(tab)
      await wait(tab, 0)
      const after = await sight(tab)
      assert.equal(after.pixels, before.pixels, "the picture has changed")
      assert.equal(after.page, before.page)
    }
  }))
}
