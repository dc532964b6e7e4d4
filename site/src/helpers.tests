import test_tabs { BrowserTab, css, open_tab }
import ./audio/speaker { Speaker }
import ./audio/synth { Puff, Sustain }

// Opens the page with few enough frames that a test can afford to play it.
pub fn open_piece() -> BrowserTab {
  tab = open_tab("/")
  tab.set_frame_rate(5)
  tab
}

pub fn go_to(tab: BrowserTab, hour: Int, minute: Int) {
  tab.type("Time of day", "{(hour - 6) * 60 + minute}")
}

pub fn clock(tab: BrowserTab) -> Text { tab.texts(css(".clock"))[0] }

// Tests listen by reading the calls that this has had.
pub data SilentSpeaker {}

pub SilentSpeaker is Speaker {
  fn wake(self) {}

  fn hold(self, _sustain: Sustain) {}

  fn blow(self, _puff: Puff) {}
}

pub const major: List<F64> = [120, 180, 240, 240, 300, 300, 360, 360, 480, 480, 600, 720]

pub fn sustained() -> Sustain {
  Speaker.hold.calls.last()?.args.sustain else panic("nothing has been played")
}

pub fn hummed_pitches() -> List<F64> { sustained().tones.map(tone => tone.pitch) }

pub fn puffs() -> List<Puff> { Speaker.blow.calls.map(call => call.args.puff) }
