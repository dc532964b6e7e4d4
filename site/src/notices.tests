import test_tabs
import ./audio/speaker { Speaker }
import ./helpers { SilentSpeaker, go_to, notices, open_piece, pour }

with test_tabs, Speaker = SilentSpeaker {}

test "when one press raises two notices, the pour's comes before the browser's" {
  tab = open_piece()
  go_to(tab, 10, 0)
  pour(tab, "pithos", 50)
  go_to(tab, 8, 0)
  tab.set_storage_full(true)
  pour(tab, "pithos", 50)
  expect notices(tab) == [
    "The Pithos's later pour was replaced.",
    "This browser won't keep the room, so a reload will lose your changes.",
  ]
}
