#!/usr/bin/env node
// Ends Chromium's GPU process, which wipes every canvas, and looks at the picture that comes back.
import assert from "node:assert/strict"
import { test } from "node:test"
import { until, withTab } from "./lib/chromium.mjs"

// At ten frames a second, each frame is six ticks of the game.
function wait(tab, time) {
  return tab.run(async frames => {
    await frameAfter(0)
    for (let frame = 0; frame < frames; frame++) await frameAfter(100)
  }, time / 100)
}

function click(tab, label) {
  return tab.run(label => {
    const buttons = [...document.querySelectorAll("button")]
    buttons.find(button => (button.ariaLabel ?? button.textContent) === label).click()
  }, label)
}

async function restartGraphics(tab) {
  await tab.run(() => {
    window.isBack = false
    document.querySelector("canvas").oncontextrestored = () => { window.isBack = true }
  })

  await tab.toBrowser("Browser.crashGpuProcess")
  await until(() => tab.run(() => frameAfter(0).then(() => isBack)), "the picture is back")
}

// Nothing but the boat has the brass of its mast.
function isBoatDrawn(tab) {
  return tab.run(() => {
    const canvas = document.querySelector("canvas")
    const pen = new OffscreenCanvas(canvas.width, canvas.height).getContext("2d")
    pen.drawImage(canvas, 0, 0)
    const { data } = pen.getImageData(0, 0, canvas.width, canvas.height)
    return new Uint32Array(data.buffer).includes(0xff6bcff3)
  })
}

test("the boat is drawn after the graphics restart in a pause", () => withTab(async tab => {
  await click(tab, "Start pushing")
  await wait(tab, 2000)
  await click(tab, "Pause")
  assert(await isBoatDrawn(tab))
  await restartGraphics(tab)
  await wait(tab, 4000)
  await click(tab, "Carry on")
  await wait(tab, 100)
  assert(await isBoatDrawn(tab), "the boat has gone")
}))
