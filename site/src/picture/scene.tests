import test_tabs { css }
import ../helpers { go_to, open_piece }

with test_tabs

test "a jar takes the colour of the light that it stands in" {
  tab = open_piece()
  expect tab.count(css(".jar")) == 12
  expect tab.count(css("#jar-matka .tint-pearl")) == 1 and tab.count(css("#jar-qulla .lit")) == 0
  go_to(tab, 12, 0)
  expect tab.count(css("#jar-qulla .tint-lemon")) == 1 and tab.count(css("#jar-matka .lit")) == 0
}

test "the water sinks, and every jar wears a halo at noon" {
  tab = open_piece()
  water = css("#jar-olla .water")
  at_dawn = tab.attribute(water, "height")?.to_float() else panic("no water")
  expect tab.count(css(`.halo[opacity="0"]`)) == 12
  go_to(tab, 12, 0)
  at_noon = tab.attribute(water, "height")?.to_float() else panic("no water")
  expect 30.0 < at_noon < at_dawn - 5.0
  expect tab.count(css(`.halo[opacity="1"]`)) == 12
}

test "a note rises when its spoonful has gone, in its cause's colour, and later fades" {
  tab = open_piece()
  go_to(tab, 6, 10)
  expect tab.count(css(`.tint-pearl[data-note="Matka 1"]`)) == 1
  expect tab.count(css(`[data-note="Pithos 1"]`)) == 0
  go_to(tab, 6, 11)
  expect tab.count(css(`.tint-hot-air[data-note="Pithos 1"]`)) == 1
  go_to(tab, 6, 30)
  expect tab.count(css(`[data-note="Pithos 1"]`)) == 0
}

test "the wall turns to gold for a pure noon, and not for a sour one" {
  tab = open_piece()
  go_to(tab, 12, 0)
  expect tab.attribute(css(".gold-wall"), "style") == "opacity: 1;"
  go_to(tab, 6, 0)
  tab.click("The door is open")
  go_to(tab, 12, 0)
  expect tab.attribute(css(".gold-wall"), "style") == "opacity: 0;"
  expect tab.is_visible("The chord is missed")
}

test "the light crawls across the floor, and is in the middle at noon" {
  tab = open_piece()
  for (hour, centre) in [(6, "190 488.5"), (12, "500 477.5"), (18, "810 488.5")] {
    go_to(tab, hour, 0)
    expect tab.attribute(css(".patch"), "transform")?.ends_with(" {centre})") == true
  }
}

test "no jar is lit once the sun has gone" {
  tab = open_piece()
  go_to(tab, 17, 58)
  expect tab.count(css(".lit")) == 5
  go_to(tab, 18, 0)
  expect tab.attribute(css(".sunlight"), "opacity") == "0" and tab.count(css(".lit")) == 0
}
