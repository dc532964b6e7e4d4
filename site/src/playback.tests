import test_tabs { BrowserTab, css, wait }
import ./helpers {
  SilentSpeaker, clock, go_to, hummed_pitches, major, open_piece, puffs, sustained,
}

with test_tabs, Speaker = SilentSpeaker {}

test "the day waits for Play, and stands still when it's paused" {
  tab = open_piece()
  wait(5s)
  expect clock(tab) == "6:00"
  tab.click("Play")
  wait(10.1s)
  expect clock(tab) == "6:28"
  tab.click("Pause")
  wait(60s)
  tab.click("Play")
  expect clock(tab) == "6:28"
}

test "the day goes on in a hidden tab" {
  tab = open_piece()
  tab.click("Play")
  tab.hide()
  wait(10.1s)
  tab.show()
  expect clock(tab) == "6:28"
}

// Each of the ten frames counts for a quarter of a second, which is 42.5 seconds of the day.
test "a long gap between frames doesn't make the day leap" {
  tab = open_piece()
  tab.set_frame_rate(1)
  tab.click("Play")
  wait(10.5s)
  expect clock(tab) == "6:07"
}

test "the day rests at noon, and then goes on" {
  tab = open_piece()
  tab.click("Play from 11:30")
  wait(25s)
  expect clock(tab) == "12:00"
  wait(20s)
  expect clock(tab) != "12:00"
}

test "the day stops at dusk, and can be replayed" {
  tab = open_piece()
  go_to(tab, 17, 55)
  tab.click("Play")
  wait(5s)
  expect clock(tab) == "18:00"
  expect tab.texts(css(".playing button")) == ["Replay today", "Begin tomorrow"]
  tab.click("Replay today")
  expect clock(tab) == "6:00" and tab.is_visible("Day 1")
  expect tab.texts(css(".playing button")) == ["Pause"]
}

test "dawn buzzes, and noon is the pure chord alone" {
  tab = open_piece()
  tab.click("Play")
  expect Speaker.wake.calls.size == 1
  expect sustained().drone == 1.0 and hummed_pitches()[6].round() == 436.0
  tab.click("Play from 11:30")
  wait(27s)
  expect hummed_pitches() == major and sustained().hum == 1.0 and sustained().drone == 0.0
  tab.click("Pause")
  expect sustained().hum == 0.0
}

fn heat_at(tab: BrowserTab, hour: Int) -> (Text, F64) {
  go_to(tab, hour, 0)
  (tab.texts(css(".thermometer text"))[0], sustained().drone)
}

test "the first day's drone falls evenly toward 30 degrees" {
  tab = open_piece()
  tab.click("Play")
  expect heat_at(tab, 9) == ("33.2 °C", 32.0 / 60.0)
}

test "a day that's filled for a warmer noon loses its drone there, unless it's disturbed" {
  tab = open_piece()
  for _ in 0..3 { tab.press_in("Surahi jar", "down") }

  // Today was filled for the first room, so its mark stays at 30 degrees.
  tab.click("Hear noon")
  expect sustained().drone == 5.0 / 60.0

  tab.click("Begin tomorrow")
  expect heat_at(tab, 6) == ("36.0 °C", 1.0)
  expect heat_at(tab, 9) == ("33.7 °C", 32.0 / 55.0)
  expect heat_at(tab, 12) == ("30.5 °C", 0.0) and hummed_pitches() == major
}

test "the morning's 926 spoonfuls are each heard once, the sunlit ones more urgently" {
  set_time_limit(120s)
  tab = open_piece()
  tab.click("Play")
  wait(145s)
  expect clock(tab) == "12:00" and puffs().size == 926

  // The Amphora is furthest to the right, and in shade.
  murmurs = puffs().filter(puff => puff.tone.pan > 0.75)
  expect murmurs.size == 30 and murmurs.all(puff => puff.urgency < 0.2)
  expect murmurs[0].tone.pitch.is_near(245.93, 0.01)
    and murmurs[29].tone.pitch.is_near(240.03, 0.01)
  expect puffs()[0].urgency > 0.7
}

test "Mute silences the piece without stopping it" {
  tab = open_piece()
  tab.click("Mute")
  tab.click("Play")
  wait(5s)
  expect clock(tab) != "6:00" and puffs().is_empty()
  expect sustained().hum == 0.0 and sustained().drone == 0.0
  tab.click("Mute")
  wait(2s)
  expect sustained().hum > 0.0 and not puffs().is_empty()
}
