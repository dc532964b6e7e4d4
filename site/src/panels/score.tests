import test_tabs { BrowserTab, css }
import ../helpers { go_to, open_piece, pour }
import ../rules/keepsake

with test_tabs

fn path(tab: BrowserTab, selector: Str) -> Text {
  tab.attribute(css(selector), "d") else panic("there's no such path")
}

// The score runs from 115 / 1.08 Hz to 1.08 times the Qulla's 770.6 Hz, so 240 Hz is 60.5% down.
test "a jar's thread crosses its part of the chord at noon" {
  tab = open_piece()
  expect path(tab, "#thread-amphora .part") == "M49.2 60.48h1.6"
  expect path(tab, "#thread-amphora .thread").contains("L50 60.48L")
  expect path(tab, "#thread-tinaja .thread").contains("L50 60.48L")
}

test "a jar that's shaded all day has a brown bead for each of its 69 spoonfuls" {
  tab = open_piece()
  beads = path(tab, "#thread-pithos .beads.tint-hot-air")
  expect tab.count(css("#thread-pithos .beads")) == 1 and beads.bytes.count(c => c == 'M') == 69

  // The first takes 625 of the day's 43,200 seconds.
  expect beads.starts_with("M1.447 ")
}

test "the playhead is a quarter of the way across at nine" {
  tab = open_piece()
  go_to(tab, 9, 0)
  expect tab.attribute(css(".to-come"), "style") == "translate: 25%;"
}

// The Matka's first spoonful takes 133 seconds, at 2,243 mg in the first minute and then 2,273.
test "a sunlit note's bead has its pane's colour" {
  tab = open_piece()
  expect path(tab, "#thread-matka .beads.tint-pearl").starts_with("M0.308 ")
}

// The Olla goes from 400.9 Hz to 405.6, which is from 35.53% of the way down to 34.96%.
test "a pour is marked on its jar's thread, which steps in that minute" {
  tab = open_piece()
  go_to(tab, 9, 0)
  pour(tab, "olla", 50)
  expect path(tab, "#thread-olla .thread").contains("L25 35.53L25.139 34.96L27.083 ")
  expect path(tab, "#thread-olla .uprights") == "M25.069 32.46V38.03"
  expect path(tab, "#thread-ghara .uprights") == ""
}

test "the chosen jar's thread is highlighted and named" {
  tab = open_piece()
  for (name, title) in [("olla", "Olla"), ("zeer", "Zeer")] {
    tab.type("Chosen jar", name)
    expect path(tab, ".highlight") == path(tab, "#thread-{name} .thread")
    expect tab.texts(css(".thread-name")) == ["{title}"]
  }
}

test "the score has room for a voice at its highest and its lowest, whenever those come" {
  var day = keepsake.first_day().today()
  day.pour(3_660, :qulla, 1_200_000)
  day.pour(3_720, :qulla, -1_200_000)
  day.toggle_door(0)
  day.pour(42_060, :pithos, -170_000)
  day.pour(42_120, :pithos, 1_500_000)
  layout = Staff(day)
  expect layout.highest == day.diary(:qulla).pitch(3_720) * 1.08
  expect layout.lowest == day.diary(:pithos).pitch(42_120) / 1.08
}
