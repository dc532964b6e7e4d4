#!/usr/bin/env node
// A menu or another window can take a button's release, so that the page never hears of it. A page
// test can't lose a release, so this drives the built page.
import assert from "node:assert/strict"
import { eventually, withChromium } from "./support/chromium.mjs"

function middleOfZeer() {
  const box = document.querySelector("#jar-zeer .outline").getBoundingClientRect()
  return { x: box.x + box.width / 2, y: box.y + box.height / 2 }
}

await withChromium(process.env.SITE, async openTab => {
  console.log("a jar doesn't follow a mouse whose button is up")
  const tab = await openTab(() => {})
  const foot = () => tab.run(() => document.querySelector("#jar-zeer").getAttribute("transform"))
  const { x, y } = await eventually(60, () => tab.run(middleOfZeer))
  const atFirst = await foot()
  await tab.mouse({ type: "mousePressed", x, y, button: "left", clickCount: 1 })
  await tab.mouse({ type: "mouseMoved", x: x + 20, y, button: "left" })
  await eventually(40, async () => assert.notEqual(await foot(), atFirst))

  const dropped = await foot()
  for (const down of [30, 60]) await tab.mouse({ type: "mouseMoved", x, y: y + down })

  // Once this click shows, the page has dealt with the moves before it.
  await tab.click("Play")
  await eventually(40, async () => assert.equal(await tab.text(".play"), "Pause"))
  assert.equal(await foot(), dropped)
})
