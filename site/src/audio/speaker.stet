// Runs the synthesizer on the browser's audio thread.
import browser
import sound
import ./synth { Puff, Sustain, Synth }

// Sound leaves by a port, so that a test can listen.
pub port Speaker {
  // A browser only lets sound begin during a click or a key press, so call this from one.
  wake()
  hold(sustain: Sustain)
  blow(puff: Puff)
}

// What a browser lacks is gone for good, but a refusal only lasts until the next try.
var is_lacking = false
var is_refused = false
pub live is_unavailable = @is_lacking or @is_refused

var audio: AudioContext? = none
var new_sustain: Sustain? = none
var new_puffs: List<Puff> = []

pub data BrowserSpeaker {}

pub BrowserSpeaker is Speaker {
  fn wake(self) { start() }

  fn hold(self, sustain: Sustain) { queue_sustain(sustain) }

  fn blow(self, puff: Puff) { queue_puff(puff) }
}

fn queue_sustain(sustain: Sustain) { @new_sustain = sustain }

fn queue_puff(puff: Puff) {
  if not @is_unavailable { @new_puffs.push(puff) }
}

action start() {
  overlap if running

  if @audio is none and window.supports("AudioContext") {
    @audio = AudioContext(latency_hint: 0.04)
  }

  context = @audio else {
    @is_lacking = true
    return
  }

  @is_refused = false
  await context.resume() catch _ { @is_refused = true }
}

task feed {
  run while @audio is not none

  context = @audio else return
  rate = context.sample_rate
  var (node, kept) = await sound.keep(context, () => Synth(rate), Synth.fill, channels: 2) else {
    @is_lacking = true
    return
  }

  node.connect(context.destination)
  loop {
    await until @new_sustain is not none or not @new_puffs.is_empty()
    sustain = @new_sustain.take()
    puffs = replace(edit @new_puffs, [])
    await kept.run((edit synth) => {
      if sustain is some(held) { synth.hold(held) }
      for puff in puffs { synth.blow(puff) }
    })
  }
}
