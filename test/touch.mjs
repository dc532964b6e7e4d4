#!/usr/bin/env node
// What a page test can't do with a finger, such as putting it at a given point of the screen, or
// seeing that the page has zoomed.
import assert from "node:assert/strict"
import { setTimeout as sleep } from "node:timers/promises"
import { eventually, withChromium } from "./support/chromium.mjs"

const upright = { width: 390, height: 740 }
const sideways = { width: 740, height: 390 }
const jars = "pithos zeer tinaja amphora matka hydria olla ghara botijo kendi surahi qulla".split(" ")

// Each finger is an [x, y].
const touch = (tab, type, ...fingers) =>
  tab.touch({ type, touchPoints: fingers.map(([x, y], id) => ({ x, y, id })) })

// Each path is a finger's [from, to].
async function slide(tab, ...paths) {
  for (let step = 1; step <= 10; step++) {
    const at = ([from, to]) => from.map((start, axis) => start + ((to[axis] - start) * step) / 10)
    await touch(tab, "touchMove", ...paths.map(at))
  }
}

// The fingers rest before they lift, so that the page doesn't glide on.
async function gesture(tab, ...paths) {
  await touch(tab, "touchStart", ...paths.map(([from]) => from))
  await slide(tab, ...paths)
  await sleep(200)
  await touch(tab, "touchEnd")
}

const box = (tab, selector) =>
  tab.run(it => document.querySelector(it).getBoundingClientRect().toJSON(), selector)
const zoom = tab => tab.run(() => visualViewport.scale)
const scrolled = tab => tab.run(() => visualViewport.pageTop)

// Where an element's middle is on the screen, however the page is zoomed.
function middle(tab, selector) {
  return tab.run(it => {
    const { x, y, width, height } = document.querySelector(it).getBoundingClientRect()
    const { offsetLeft, offsetTop } = visualViewport
    return [x + width / 2 - offsetLeft, y + height / 2 - offsetTop]
  }, selector)
}

function goTo(hour) {
  const slider = document.querySelector("[aria-label='Time of day']")
  slider.value = (hour - 6) * 60
  for (const type of ["input", "change"]) slider.dispatchEvent(new Event(type, { bubbles: true }))
}

// Every change is kept, so a day that isn't kept hasn't been changed.
const isKept = tab => tab.run(() => localStorage.getItem("jars-tuned-by-noon") !== null)

await withChromium(process.env.SITE, async openTab => {
  async function onPhone(screen, title, check) {
    console.log(title)
    const tab = await openTab(() => localStorage.clear(), screen)
    await eventually(60, () => box(tab, ".room"))

    // Until it has drawn a frame, the browser doesn't know where the page listens for fingers.
    await tab.run(() => requestAnimationFrame(() => setTimeout(() => (window.isDrawn = true), 100)))
    await eventually(60, async () => assert.ok(await tab.run(() => window.isDrawn)))
    await check(tab)
    await tab.close()
  }

  await onPhone(sideways, "swipes on the picture bring Play into view", async tab => {
    await gesture(tab, [[148, 300], [148, 100]])
    await eventually(10, async () => assert.ok((await scrolled(tab)) > 150, "it hasn't scrolled"))
    await gesture(tab, [[520, 330], [520, 100]])
    await eventually(10, async () => {
      const play = await box(tab, ".play")
      assert.ok(play.top >= 0 && play.bottom <= sideways.height, "Play is out of view")
    })

    assert.equal(await isKept(tab), false)
  })

  await onPhone(sideways, "a finger that stops a glide doesn't open the door", async tab => {
    await tab.run(() => addEventListener("touchstart", event => (window.landing = event), true))

    // A busy machine may let the glide end first, and then this tries again.
    await eventually(40, async () => {
      await tab.run(() => (localStorage.clear(), scrollTo(0, 0)))
      await sleep(300)
      const start = Date.now() / 1000
      for (let step = 0; step <= 7; step++) {
        const type = step === 0 ? "touchStart" : step < 7 ? "touchMove" : "touchEnd"
        const touchPoints = step < 7 ? [{ x: 148, y: 300 - 7 * step }] : []
        await tab.touch({ type, touchPoints, timestamp: start + step / 100 })
      }

      await touch(tab, "touchStart", [611, 215])
      await touch(tab, "touchEnd")
      assert.ok(await tab.run(() => !landing.cancelable && !!landing.target.closest(".door")))
    })

    await sleep(300)
    assert.equal(await isKept(tab), false)
  })

  for (const jar of jars) {
    await onPhone(upright, `a pinch on the ${jar} zooms, and changes nothing`, async tab => {
      await tab.run(goTo, 9)
      const [x, y] = await middle(tab, `#jar-${jar} .outline`)
      await gesture(tab, [[x, y], [x, y + 30]], [[x, y - 100], [x, y - 130]])
      await eventually(10, async () => assert.ok((await zoom(tab)) > 1.2, "it hasn't zoomed"))
      assert.equal(await isKept(tab), false)
    })
  }

  await onPhone(upright, "a late second finger zooms, and a tap then finds its note", async tab => {
    await tab.run(goTo, 9)
    const [x, y] = await middle(tab, "#jar-ghara .outline")
    await touch(tab, "touchStart", [x, y])
    await slide(tab, [[x, y], [x, y + 20]])
    await touch(tab, "touchStart", [x, y + 20], [x, y - 80])
    await slide(tab, [[x, y + 20], [x, y + 50]], [[x, y - 80], [x, y - 110]])
    await sleep(200)
    await touch(tab, "touchEnd")
    await eventually(10, async () => assert.ok((await zoom(tab)) > 1.2, "it hasn't zoomed"))

    await touch(tab, "touchStart", await middle(tab, "[data-note='Kendi 9']"))
    await touch(tab, "touchEnd")
    await eventually(10, async () => assert.equal(await tab.text("aside h2"), "Kendi, note 9"))
  })

  for (const button of [".tomorrow button", ".playing button + button"]) {
    await onPhone(upright, `a double tap on ${button} begins one day`, async tab => {
      await tab.run(goTo, 18)
      await tab.click("Noon and tomorrow")
      await eventually(10, () => box(tab, ".tomorrow"))
      await tab.run(it => document.querySelector(it).scrollIntoView({ block: "center" }), button)
      await sleep(600)
      const [x, y] = await middle(tab, button)
      const start = Date.now() / 1000
      await Promise.all(
        ["touchStart", "touchEnd", "touchStart", "touchEnd"].map((type, step) => {
          const touchPoints = type === "touchStart" ? [{ x, y }] : []
          return tab.touch({ type, touchPoints, timestamp: start + 0.06 * step })
        }),
      )

      await eventually(10, async () => assert.equal(await tab.text(".play"), "Pause"))
      await sleep(500)
      assert.equal(await tab.text(".playing .muted"), "Day 2")
      assert.equal(await tab.text(".play"), "Pause")
    })
  }
})
