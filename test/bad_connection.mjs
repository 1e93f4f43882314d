#!/usr/bin/env node
// "Try all four storms" doesn't depend on the connection once the page has loaded.
import assert from "node:assert/strict"
import { until, withPage } from "./lib/chromium.mjs"

async function tryAllFour(tab) {
  await tab.click("Try all four storms")
  await until("the four scores come", 15, async () => !(await tab.text(".runs")).includes("Trying"))
  assert.equal(await tab.text("#try-1 :is(.result, .worst) b"), "57 21 23 18 18")
}

await withPage(async ({ tab, connection }) => {
  connection.meddle = () => {}
  await tryAllFour(tab)
})
