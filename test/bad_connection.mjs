#!/usr/bin/env node
// "Try all four storms" doesn't depend on the connection once the page has loaded.
import assert from "node:assert/strict"
import { setTimeout as sleep } from "node:timers/promises"
import { until, withPage } from "./lib/chromium.mjs"

// Each is given a reply and how many came before it. If it holds the reply back, it returns a
// function that lets it go.
const faults = {
  "is good": (response, body) => { response.end(body) },
  "gives no answer": (response, body) => () => response.end(body),
  "stops partway through an answer": (response, body) => {
    response.write(body.subarray(0, 100))
    return () => response.end(body.subarray(100))
  },
  "answers just once": (response, body, earlier) => {
    if (earlier > 0) return () => response.end(body)
    response.end(body)
  },
  "hangs up": response => { response.destroy() },
  "answers with a sign-in page": response => { response.end("<html>Sign in to the Wi-Fi") },
}

async function tryAllFour(tab) {
  await tab.click("Try all four storms")
  await until("the four scores come", 15, async () => !(await tab.text(".runs")).includes("Trying"))
  assert.equal(await tab.text("#try-1 :is(.result, .worst) b"), "57 21 23 18 18")
  assert.equal(await tab.text("#notices"), "")
}

const state = tab => tab.run(() => [scrollY, document.activeElement.id, localStorage.length])

for (const [name, fault] of Object.entries(faults)) {
  console.log(`The connection ${name}.`)
  await withPage(async ({ tab, connection }) => {
    const recoveries = []
    connection.meddle = (response, body) => recoveries.push(fault(response, body, recoveries.length))
    await tryAllFour(tab)
    await tryAllFour(tab)
    assert.ok(recoveries.length > 0, "the page asked for nothing, so no fault was tried")

    // With the saves cleared, anything that's written down again will show.
    await tab.run(() => {
      document.getElementById("theater").focus()
      scrollTo({ top: 0, behavior: "instant" })
      localStorage.clear()
    })

    connection.meddle = null
    const held = recoveries.filter(recover => recover)
    for (const recover of held) recover()
    if (held.length > 0) await sleep(4000)
    assert.deepEqual(await state(tab), [0, "theater", 0])
    await tryAllFour(tab)
  })
}
