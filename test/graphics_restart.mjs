#!/usr/bin/env node
// The picture comes back by itself when the browser restarts its graphics, which wipes each canvas.
import assert from "node:assert/strict"
import { setTimeout as sleep } from "node:timers/promises"
import { until, withPage } from "./lib/chromium.mjs"

// What's on each canvas. The snow never holds still, so it only has to be there.
const pictures = tab => tab.run(async () => {
  for (const _ of [1, 2]) await new Promise(requestAnimationFrame)
  return [...document.querySelectorAll("canvas")].map(canvas => {
    const picture = canvas.toDataURL()
    return canvas.matches(".snow") ? picture !== canvas.cloneNode().toDataURL() : picture
  }).join()
})

async function expectItComesBack(when, tab, send) {
  const [before, words] = [await pictures(tab), await tab.text("main")]
  await tab.run(() => {
    window.wasWiped = false
    document.getElementById("colony").addEventListener("contextlost", () => window.wasWiped = true)
  })

  await send("Browser.crashGpuProcess")
  await until(`the heat map is wiped ${when}`, 30, () => tab.run(() => window.wasWiped))
  await until(`the picture comes back ${when}`, 15, async () => await pictures(tab) === before)
  assert.equal(await tab.text("main"), words)
}

await withPage(async ({ tab, send }) => {
  await expectItComesBack("at dusk", tab, send)

  await tab.click("Run the blizzard")
  await sleep(1000)
  await tab.click("Pause")
  await expectItComesBack("in a paused night", tab, send)

  await tab.click("Skip to dawn")
  await expectItComesBack("at dawn", tab, send)
  assert.equal(await tab.text(".score b, #story h2"), "57 The long night of Una Waddles")
})
