#!/usr/bin/env node
// Kills Chromium two seconds after a save, and expects that sill to come back.
import assert from "node:assert/strict"
import { readFileSync } from "node:fs"
import { setTimeout as sleep } from "node:timers/promises"
import { isDeepStrictEqual } from "node:util"
import { Browser } from "./support/chromium.mjs"

const a_day = ["Open the window", "Skip to night", "Back to the sill"]
const on_the_sill = ".calendar, .name, .energy, .luring, .leaves button, .outlook, #play, dialog"

setTimeout(() => assert.fail("the browser has stopped answering"), 300_000).unref()

// Each test has a browser of its own, open at a new sill.
async function test(title, play) {
  const browser = new Browser()
  await browser.start()
  await browser.open()
  try {
    await play(browser)
    console.log(`ok: ${title}`)
  } catch (error) {
    console.log(`failed: ${title}\n${error.message}`)
    process.exitCode = 1
  }

  await browser.kill()
}

// Within two seconds of opening again, the sill has to show what it did before.
async function kill_and_come_back(browser) {
  await sleep(2000)
  const before = await browser.texts(on_the_sill)
  await browser.kill()
  await browser.start()
  await browser.open()
  const deadline = Date.now() + 2000
  while (Date.now() < deadline && !isDeepStrictEqual(await browser.texts(on_the_sill), before)) {
    await sleep(20)
  }

  assert.deepEqual(await browser.texts(on_the_sill), before)
}

await test("five days that were skipped come back, with the Spring Show's result", async browser => {
  await browser.press("Honey for Darwin")
  for (let day = 0; day < 5; day++) await browser.press(...a_day)
  await browser.press("Shows")
  const results = await browser.texts(".who")
  await browser.press("Sill")
  await kill_and_come_back(browser)
  assert.deepEqual(await browser.texts(".calendar strong"), ["Summer, day 2 of 4"])
  await browser.press("Shows")
  assert.deepEqual(await browser.texts(".who"), results)
})

await test("a snap isn't given back", async browser => {
  await browser.press("Tickle", "Tickle")
  await kill_and_come_back(browser)
  assert.equal((await browser.texts(".energy"))[0], "55 energy")
  assert.equal((await browser.texts(".leaves button"))[1], "Middle leaf, 3 snaps left")
})

// Each kill after the first finds the sill from an earlier one to be confused with.
await test("whatever kind of save was last, it comes back, kill after kill", async browser => {
  const kinds = [
    ["Nursery", "Sow wild seed instead", "Keep Dido", "Use empty pot 4", "Sill"],
    ["Nursery", "Rest Audrey", "Rest Mabel", "Undo resting Mabel", "Sill"],
    ["Open the window", "Pause"],
    ["Skip to night"],
    ["Back to the sill", "Field guide", "Start a new sill", "Start over"],
  ]
  for (const presses of kinds) {
    await browser.press(...presses)
    await kill_and_come_back(browser)

    // A report that comes back by itself takes no presses for a second.
    await sleep(1200)
  }
})

// Darwin has honey, and Audrey and Mabel are asleep.
async function store_old_save(browser) {
  const text = readFileSync("site/src/state/old_saves/sleepers.json", "utf8")
  await browser.run(text => localStorage.setItem("flytrap-garden", text), text)
}

await test("an old save outlasts a kill once it has been opened", async browser => {
  await store_old_save(browser)
  await browser.open()
  await kill_and_come_back(browser)
  assert.deepEqual(await browser.texts(".name"), ["Darwin"])
})

await test("an old save doesn't come back over a new sill", async browser => {
  await store_old_save(browser)
  await browser.quit()
  await browser.start()
  await browser.open()
  assert.deepEqual(await browser.texts(".name"), ["Darwin"])
  await browser.press("Field guide", "Start a new sill", "Start over")
  await kill_and_come_back(browser)
  await kill_and_come_back(browser)
  await browser.press("Nursery")
  assert.deepEqual(await browser.texts(".specimen h3"), ["Audrey", "Darwin", "Mabel"])
  assert.deepEqual(await browser.texts(".cold-frame h3"), [])
})
