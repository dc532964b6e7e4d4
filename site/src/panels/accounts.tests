import test_tabs { css, wait }
import ../audio/speaker { Speaker }
import ../helpers { SilentSpeaker, clock, go_to, ledger_figure, open_piece, pour, rows }

with test_tabs, Speaker = SilentSpeaker {}

// Reads each figure in a text as a count of its last digit.
fn figures(text: Str) -> List<Int> {
  plain = text.replace(",", "").replace(".", "").replace("(", "").replace("−", "-")
  plain.words().list().filter_map(word => word.to_int())
}

test "the ledger and the gauges at noon" {
  tab = open_piece()

  // At dawn the Olla's overtone is 872.1 Hz, and the Qulla is at 770.6.
  expect tab.texts(css(".gauges p")) == ["Sourly out of tune", "101.5 wobbles a second"]
  go_to(tab, 12, 0)
  expect tab.texts(css(".lines th"))[..5] == ["Jar", "Filled", "Added", "Sweated", "Left"]
  expect rows(tab, ".lines")[0] == [
    "Pithos", "7,172 ml", "0 ml", "172 ml", "7,000 ml", "4,000 ml", "120.0 Hz", "34", "412.8 kJ",
  ]
  expect tab.texts(css(".gauges p")) == ["One pure chord", "0.0 wobbles a second"]
  expect tab.texts(css(".sums p"))[3] == "36.0 at dawn + 1.0 let in − 7.4 = 29.6 °C"
  expect tab.attribute(css(".spirit"), "height") == "48"
}

test "the gauge doesn't give a missed chord's wobble as nothing" {
  tab = open_piece()
  go_to(tab, 11, 59)
  tab.click("The door is open")
  go_to(tab, 12, 0)
  expect tab.texts(css(".gauges p")) == ["The chord is missed", "less than 0.1 wobbles a second"]
}

test "the amounts on the screen add up, all through a disturbed day" {
  tab = open_piece()
  go_to(tab, 7, 13)
  tab.click("The door is open")
  tab.press_in("Olla jar", "left")
  pour(tab, "olla", -55)
  go_to(tab, 12, 36)
  pour(tab, "zeer", 100)
  for hour in 6..18 {
    go_to(tab, hour, 37)
    lines = rows(tab, ".lines").map(row => figures(row.join(" ")))
    for row in lines {
      expect row[0] + row[1] - row[2] == row[3] and row[6] == row[2] / 5 and row[7] == row[2] * 24
    }

    [filled, added, sweated, left, _, _, notes, heat] =
      List.filled_by(8, at => lines.sum(row => row[at])) else panic("no totals")
    sums = tab.texts(css(".sums p")).map(text => figures(text))
    expect sums[0] == [filled, added, sweated, left]
    expect sums[1] == [notes, 5, sweated - 5 * notes, sweated]
    expect sums[2] == [sweated, 24, heat, heat / 1_500]
    temperature = 360 + sums[3][1] - heat / 1_500
    expect sums[3] == [360, sums[3][1], heat / 1_500, temperature]
    expect figures(tab.texts(css(".thermometer text"))[0]) == [temperature]
  }
}

test "the ledger says that it leaves out the minute that's under way" {
  tab = open_piece()
  go_to(tab, 9, 8)
  tab.set_frame_rate(20)
  tab.click("Play")
  wait(290ms)
  tab.click("Pause")
  tab.press_in("Olla jar", "enter")
  expect clock(tab) == "9:08" and tab.is_visible("Olla, note 68")
  expect ledger_figure(tab, "Olla", "Notes") == "67"
  expect tab.is_visible("The same water, counted up to the start of 9:08")
}
