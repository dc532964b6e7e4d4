#!/usr/bin/env node
// Listens to what the built page sends to the loudspeakers. A page test stops at the Speaker port,
// so only this covers audio/speaker.stet and the browser's audio thread.
import assert from "node:assert/strict"
import { eventually, withChromium } from "./support/chromium.mjs"

// Runs in the tab. It puts a tap in front of the loudspeakers, which hears only what's connected
// to them.
function tapLoudspeakers() {
  window.AudioContext = class extends AudioContext {
    constructor(options) {
      super(options)
      const tap = new GainNode(this, { channelCount: 2, channelCountMode: "explicit" })
      const sides = tap.connect(new ChannelSplitterNode(this, { numberOfOutputs: 2 }))
      const ears = [0, 1].map(side => sides.connect(new AnalyserNode(this, { fftSize: 32768 }), side))
      tap.connect(this.destination)
      Object.defineProperty(this, "destination", { value: tap })
      window.latestSound = () => {
        const [left, right] = ears.map(ear => {
          const samples = new Float32Array(ear.fftSize)
          ear.getFloatTimeDomainData(samples)
          return [...samples]
        })

        return { rate: this.sampleRate, left, right }
      }
    }
  }
}

// Runs in the tab. A browser may do this while something else has the loudspeakers.
function refuseSoundOnce() {
  AudioContext.prototype.resume = () => {
    delete AudioContext.prototype.resume
    return Promise.reject(new DOMException("the device is busy", "InvalidStateError"))
  }
}

// The amplitude of one pitch. The Hann window keeps its neighbours from leaking in.
function strength(samples, pitch, rate) {
  let sine = 0, cosine = 0
  samples.forEach((sample, at) => {
    const weighted = sample * (1 - Math.cos(2 * Math.PI * at / samples.length))
    sine += weighted * Math.sin(2 * Math.PI * pitch * at / rate)
    cosine += weighted * Math.cos(2 * Math.PI * pitch * at / rate)
  })

  return 2 * Math.hypot(sine, cosine) / samples.length
}

const loudness = samples => Math.sqrt(samples.reduce((sum, it) => sum + it * it, 0) / samples.length)

function hear(tab, seconds, check) {
  return eventually(seconds, async () => {
    const sound = await tab.run(() => window.latestSound())
    check({ ...sound, both: sound.left.map((sample, at) => sample + sound.right[at]) })
  })
}

// A busy machine can miss a short sound between two looks, so it may have to be made again.
const untilHeard = steps => eventually(40, steps)

function hearSilence(tab) {
  return hear(tab, 60, ({ both }) => assert(loudness(both) < 0.001, "it doesn't fall silent"))
}

await withChromium(process.env.SITE, async openTab => {
  // Each has a tab to itself, since any of these buttons may be the one that has to wake the sound.
  async function test(title, setUp, steps) {
    console.log(title)
    const tab = await openTab(setUp)
    await steps(tab)
    await tab.close()
  }

  await test("Play sounds the drone and the jars, and Pause is silent", tapLoudspeakers, async tab => {
    await tab.click("Play")
    await hear(tab, 40, ({ both, rate }) => {
      assert(strength(both, 63.8, rate) > 0.01, "there's no drone")

      // The Pithos begins at 122.7 Hz, and sinks slowly.
      assert(strength(both, 122.4, rate) > 0.02, "the Pithos doesn't hum")
    })

    await tab.click("Pause")
    await hearSilence(tab)
  })

  await test("Hear noon sounds the pure chord alone, and then stops", tapLoudspeakers, async tab => {
    await tab.click("Noon and tomorrow")
    await untilHeard(async () => {
      await tab.click("Hear noon")
      await hear(tab, 4, ({ both, rate }) => {
        for (const part of [120, 180, 240, 300, 360, 480, 600, 720]) {
          assert(strength(both, part, rate) > 0.01, `${part} Hz is missing`)
        }

        // Every part is a multiple of 60 Hz, so only a wobble or a drone keeps it from repeating.
        const lag = 17 * rate / 60
        const change = both.slice(lag).map((sample, at) => sample - both[at])
        assert(loudness(change) < 0.002 * loudness(both), "the chord isn't still")
      })
    })

    await hearSilence(tab)
  })

  await test("a note sounds at the pitch that's shown, from its side", tapLoudspeakers, async tab => {
    await untilHeard(async () => {
      await tab.click("Trace the latest note")
      await eventually(40, async () => assert.equal(await tab.text("aside h2"), "Matka, note 1"))
      const pitch = parseFloat(await tab.text(".chain p"))
      await tab.click("Stop tracing")
      await hear(tab, 4, ({ left, right, both, rate }) => {
        const beside = Math.max(...[0.97, 1.03].map(off => strength(both, off * pitch, rate)))
        assert(strength(both, pitch, rate) > Math.max(0.01, 3 * beside), `${pitch} Hz is missing`)
        assert(loudness(left) > 1.5 * loudness(right), "the Matka isn't on the left")
      })
    })

    await hearSilence(tab)
  })

  // Each has the tab to open, the button that wakes the sound, and the one that tidies up.
  const wakings = [
    ["A note's cause", "Play", "Pause"],
    ["A note's cause", "Trace the latest note", "Stop tracing"],
    ["Noon and tomorrow", "Hear noon", "A note's cause"],
  ]

  for (const [topic, wake, tidy] of wakings) {
    await test(`sound that's refused at "${wake}" comes at the next try`, tapLoudspeakers, async tab => {
      await tab.click(topic)
      await tab.run(refuseSoundOnce)
      await tab.click(wake)
      await eventually(40, async () => assert.match(await tab.text(".alert"), /^There's no sound/))
      await tab.click(tidy)
      await hearSilence(tab)
      await untilHeard(async () => {
        await tab.click("Trace the latest note")
        await eventually(40, async () => assert.match(await tab.text("aside h2"), /, note /))
        const pitch = parseFloat(await tab.text(".chain p"))
        await tab.click("Stop tracing")
        await hear(tab, 4, ({ both, rate }) => {
          assert(strength(both, pitch, rate) > 0.01, "there's no note")
        })
      })

      assert.equal(await tab.text(".alert"), "")
    })
  }

  const lacks = {
    "Web Audio": () => { delete window.AudioContext },
    "an audio thread, as over http": () => { delete BaseAudioContext.prototype.audioWorklet },
  }

  for (const [missing, remove] of Object.entries(lacks)) {
    await test(`without ${missing}, the page says so and plays on`, remove, async tab => {
      await tab.click("Play")
      await eventually(40, async () => {
        assert.match(await tab.text(".alert.warning"), /^There's no sound/)
        assert.doesNotMatch(await tab.text(".clock"), /^6:0[0-4]/)
      })
    })
  }
})
