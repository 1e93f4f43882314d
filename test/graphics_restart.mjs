#!/usr/bin/env node
// The picture comes back by itself when the browser restarts its graphics, which wipes each canvas.
import assert from "node:assert/strict"
import { until, withPage } from "./lib/chromium.mjs"

const heatMap = tab => tab.run(async () => {
  for (const _ of [1, 2]) await new Promise(requestAnimationFrame)
  return document.getElementById("colony").toDataURL()
})

async function expectItComesBack(tab, send) {
  const [picture, words] = [await heatMap(tab), await tab.text("main")]
  await tab.run(() => {
    window.wasWiped = false
    document.getElementById("colony").addEventListener("contextlost", () => window.wasWiped = true)
  })

  await send("Browser.crashGpuProcess")
  await until("the heat map is wiped", 30, () => tab.run(() => window.wasWiped))
  await until("the heat map comes back", 15, async () => await heatMap(tab) === picture)
  assert.equal(await tab.text("main"), words)
}

await withPage(async ({ tab, send }) => {
  await tab.click("Run the blizzard")
  await tab.click("Skip to dawn")
  await expectItComesBack(tab, send)
  assert.equal(await tab.text(".score b, #story h2"), "57 The long night of Una Waddles")
})
