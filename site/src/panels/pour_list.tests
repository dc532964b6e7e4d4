import test_tabs
import ../audio/speaker { Speaker }
import ../helpers { SilentSpeaker, go_to, listed_pours, notices, open_piece, pour }
import ../rules/keepsake
import ../shelf

with test_tabs, Speaker = SilentSpeaker {}

test "pours are listed by time and then as the ledger is, through Undo, Redo and a reload" {
  tab = open_piece()
  go_to(tab, 10, 0)
  pour(tab, "qulla", 55)
  pour(tab, "zeer", -5)
  go_to(tab, 9, 0)
  pour(tab, "kendi", 5)
  listed: List<Text> = ["9:00, Kendi, +5 ml", "10:00, Zeer, −5 ml", "10:00, Qulla, +55 ml"]
  expect listed_pours(tab) == listed
  tab.click("Undo today's changes")
  expect listed_pours(tab).is_empty()
  tab.click("Redo")
  expect listed_pours(tab) == listed
  tab.reload()
  tab.click("Noon and tomorrow")
  expect listed_pours(tab) == listed
  tab.click("Begin tomorrow")
  expect listed_pours(tab).is_empty()
}

test "a long list goes on to a second page, and comes back when that's emptied" {
  var day = keepsake.first_day().today()
  for minute in 60..86 { day.pour(minute * 60, :olla, 5_000) }
  tab = open_piece()
  tab.store(:local, shelf.key, keepsake.write(1, day, :major))
  tab.reload()
  tab.click("Noon and tomorrow")
  expect listed_pours(tab).size == 25
  tab.click("Next page")
  expect listed_pours(tab) == ["7:25, Olla, +5 ml"]
  go_to(tab, 7, 0)
  pour(tab, "olla", 5)
  expect listed_pours(tab) == ["7:00, Olla, +10 ml"]
  expect notices(tab) == ["The Olla's later pours were replaced."]
}
