#!/usr/bin/env node
// Opens the built page on a day with as many pours as there can be, and goes on changing it.
import assert from "node:assert/strict"
import { eventually, withChromium } from "./support/chromium.mjs"

// Runs in the tab. Each jar's supply swings from one limit to the other in every minute.
function pourInEveryMinute() {
  const key = "jars-tuned-by-noon"
  const kept = JSON.parse(localStorage.getItem(key))
  const swings = Array.from({ length: 720 }, (_, minute) => [minute, minute % 2 ? 0 : 1_550_000])
  kept.pourings = kept.pourings.map(([jar]) => [jar, swings])
  localStorage.setItem(key, JSON.stringify(kept))
}

await withChromium(process.env.SITE, async openTab => {
  const shows = (tab, selector, pattern) =>
    eventually(60, async () => assert.match(await tab.text(selector), pattern))

  const first = await openTab(() => {})
  await first.click("Pour 5 ml a spoonful")
  await shows(first, ".pours", /\+5 ml/)
  await first.run(pourInEveryMinute)
  await first.close()

  console.log("all 8,640 pours are read, and outlast Undo and Redo")
  const tab = await openTab(() => {})
  await tab.click("Noon and tomorrow")
  await shows(tab, ".pour-list", /of 8,?640/)
  await tab.click("Undo today's changes")
  await shows(tab, ".forecast h2", /pure/)
  await tab.click("Redo")
  await shows(tab, ".pour-list", /of 8,?640/)

  console.log("a jar's first pour can't be taken back, and its last can")
  await tab.click("Take back the Pithos's pour of 6:00")
  await shows(tab, ".toast", /First take back the Pithos's pour of 6:01/)
  await tab.click("Page 346")
  await tab.click("Take back the Pithos's pour of 17:59")
  await shows(tab, ".pour-list", /of 8,?639/)
  const focused = await tab.run(() => document.activeElement.ariaLabel)
  assert.equal(focused, "Take back the Zeer's pour of 17:59")

  console.log("a pour replaces its jar's 718 later ones, and a rescue all the rest")
  await tab.click("Ladle 50 ml a cup")
  await shows(tab, ".pour-list", /of 7,?921/)
  await tab.click("Rescue noon")
  await shows(tab, ".forecast h2", /pure/)
  assert.equal(await tab.text(".pour-list"), "")
})
