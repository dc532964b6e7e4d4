import test_tabs { BrowserTab, css }
import ../helpers { go_to, open_piece }

with test_tabs

fn path(tab: BrowserTab, selector: Str) -> Text {
  tab.attribute(css(selector), "d") else panic("there's no such path")
}

// The score runs from 115 / 1.08 Hz to 1.08 times the Qulla's 770.6 Hz, so 240 Hz is 60.5% down.
test "a jar's thread crosses its part of the chord at noon" {
  tab = open_piece()
  expect path(tab, "#thread-amphora .part") == "M49.2 60.48h1.6"
  expect path(tab, "#thread-amphora .thread").contains("L50 60.48L")
  expect path(tab, "#thread-tinaja .thread").contains("L50 60.48L")
}

test "a jar that's shaded all day has a brown bead for each of its 69 spoonfuls" {
  tab = open_piece()
  beads = path(tab, "#thread-pithos .beads.tint-hot-air")
  expect tab.count(css("#thread-pithos .beads")) == 1 and beads.bytes.count(c => c == 'M') == 69

  // The first takes 625 of the day's 43,200 seconds.
  expect beads.starts_with("M1.447 ")
}

test "the playhead is a quarter of the way across at nine" {
  tab = open_piece()
  go_to(tab, 9, 0)
  expect tab.attribute(css(".to-come"), "style") == "translate: 25%;"
}

// The Matka's first spoonful takes 133 seconds, at 2,243 mg in the first minute and then 2,273.
test "a sunlit note's bead has its pane's colour" {
  tab = open_piece()
  expect path(tab, "#thread-matka .beads.tint-pearl").starts_with("M0.308 ")
}
