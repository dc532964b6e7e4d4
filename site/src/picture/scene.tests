import test_tabs { css, wait }
import ../audio/speaker { Speaker }
import ../helpers { SilentSpeaker, clock, go_to, listed_pours, open_piece, pour }

with test_tabs, Speaker = SilentSpeaker {}

test "a jar takes the colour of the light that it stands in" {
  tab = open_piece()
  expect tab.count(css(".jar")) == 12
  expect tab.count(css("#jar-matka .tint-pearl")) == 1 and tab.count(css("#jar-qulla .lit")) == 0
  go_to(tab, 12, 0)
  expect tab.count(css("#jar-qulla .tint-lemon")) == 1 and tab.count(css("#jar-matka .lit")) == 0
}

test "the water sinks, and every jar wears a halo at noon" {
  tab = open_piece()
  water = css("#jar-olla .water")
  at_dawn = tab.attribute(water, "height")?.to_float() else panic("no water")
  expect tab.count(css(`.halo[opacity="0"]`)) == 12
  go_to(tab, 12, 0)
  at_noon = tab.attribute(water, "height")?.to_float() else panic("no water")
  expect 30.0 < at_noon < at_dawn - 5.0
  expect tab.count(css(`.halo[opacity="1"]`)) == 12
}

test "a note rises when its spoonful has gone, in its cause's colour, and later fades" {
  tab = open_piece()
  go_to(tab, 6, 10)
  expect tab.count(css(`.tint-pearl[data-note="Matka 1"]`)) == 1
  expect tab.count(css(`[data-note="Pithos 1"]`)) == 0
  go_to(tab, 6, 11)
  expect tab.count(css(`.tint-hot-air[data-note="Pithos 1"]`)) == 1
  go_to(tab, 6, 30)
  expect tab.count(css(`[data-note="Pithos 1"]`)) == 0
}

test "the wall turns to gold for a pure noon, and not for a sour one" {
  tab = open_piece()
  go_to(tab, 12, 0)
  expect tab.attribute(css(".gold-wall"), "style") == "opacity: 1;"
  go_to(tab, 6, 0)
  tab.click("The door is open")
  go_to(tab, 12, 0)
  expect tab.attribute(css(".gold-wall"), "style") == "opacity: 0;"
  expect tab.is_visible("The chord is missed")
}

test "the light crawls across the floor, and is in the middle at noon" {
  tab = open_piece()
  for (hour, centre) in [(6, "190 488.5"), (12, "500 477.5"), (18, "810 488.5")] {
    go_to(tab, hour, 0)
    expect tab.attribute(css(".patch"), "transform")?.ends_with(" {centre})") == true
  }
}

test "no jar is lit once the sun has gone" {
  tab = open_piece()
  go_to(tab, 17, 58)
  expect tab.count(css(".lit")) == 5
  go_to(tab, 18, 0)
  expect tab.attribute(css(".sunlight"), "opacity") == "0" and tab.count(css(".lit")) == 0
}

test "a pour is seen at its jar as soon as it's made, and for a while after it has flowed" {
  tab = open_piece()
  go_to(tab, 9, 0)
  level = tab.attribute(css("#jar-olla .water"), "height")?.to_float() else panic("no water")
  pour(tab, "kendi", -5)
  pour(tab, "olla", 100)
  expect tab.count(css(".chosen")) == 1 and tab.count(css("#jar-olla .chosen")) == 1
  expect tab.texts(css(".splash text")) == ["+100 ml", "−5 ml"]
  expect tab.count(css("#splash-olla .jug")) == 1 and tab.count(css("#splash-kendi .dipper")) == 1
  expect tab.attribute(css("#splash-olla"), "transform") == "translate(405 496.75)"
  for (hour, minute, shown) in [(8, 59, 0), (9, 9, 0), (9, 8, 2)] {
    go_to(tab, hour, minute)
    expect tab.count(css(".splash")) == shown and tab.count(css(".jug")) == 0
  }

  risen = tab.attribute(css("#jar-olla .water"), "height")?.to_float() else panic("no water")
  expect risen > level
}

test "a pour that's made partway through a minute is seen at once" {
  tab = open_piece()
  tab.set_frame_rate(20)
  tab.click("Play")
  wait(120ms)
  tab.click("Pause")
  pour(tab, "olla", 5)
  expect clock(tab) == "6:00" and listed_pours(tab) == ["6:01, Olla, +5 ml"]
  expect tab.texts(css(".splash text")) == ["+5 ml"]
}

test "the wall's hot colours have gone by noon" {
  tab = open_piece()
  expect tab.attribute(css(".hot-wall"), "style") == "opacity: 1;"
  go_to(tab, 12, 0)
  expect tab.attribute(css(".hot-wall"), "style") == "opacity: 0;"
}
