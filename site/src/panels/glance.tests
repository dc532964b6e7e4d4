import test_tabs { css }
import ../audio/speaker { Speaker }
import ../helpers { SilentSpeaker, go_to, is_on_screen, notices, open_phone }

with test_tabs, Speaker = SilentSpeaker {}

test "a phone shows a note's cause and noon's verdict with the picture" {
  tab = open_phone()
  expect tab.texts(css(".glance p")) == ["Touch a note to see its cause", "Noon will be pure"]
  go_to(tab, 6, 24)
  tab.tap(css(`[data-note="Pithos 2"]`))
  expect tab.texts(css(".glance p")) == ["Pithos's note, from the hot air", "Noon will be pure"]
  expect is_on_screen(tab, ".room") and is_on_screen(tab, ".glance")
  tab.tap("The door is open")
  expect tab.texts(css(".glance p")) == ["Pithos's note, from the hot air", "Noon will be sour"]
  expect is_on_screen(tab, ".room") and is_on_screen(tab, ".glance")
}

test "the longest line fits, and each line leads to the rest" {
  tab = open_phone()
  tab.tap("The door is open")
  go_to(tab, 7, 0)
  tab.press_in("Amphora jar", "enter")
  longest = css(".glance p", text: "Amphora's note, from the door's draught")
  expect not tab.overflows_horizontally(longest) and not is_on_screen(tab, ".chain")
  tab.tap("More about noon")
  expect is_on_screen(tab, ".forecast") and tab.is_focused(css("aside"))
  tab.tap("More about the note")
  expect is_on_screen(tab, ".chain")
}

test "nothing shifts while a finger carries a jar, whatever the page has to say" {
  tab = open_phone()
  go_to(tab, 13, 0)
  for _ in 0..2 { tab.press_in("Olla jar", "right") }
  tab.press_in("Olla jar", "enter")
  go_to(tab, 8, 0)
  tab.set_storage_full(true)
  before = tab.bounding_boxes(css(".stage > *"))

  tab.finger_down(css(".room"), 630.0, 510.0)
  for x in [600.0, 570.0, 535.0] {
    tab.finger_move(css(".room"), x, 510.0)
    expect tab.bounding_boxes(css(".stage > *")) == before
  }

  expect tab.texts(css(".glance p")) == ["Touch a note to see its cause", "Noon will be sour"]
  expect notices(tab).size == 2
}
