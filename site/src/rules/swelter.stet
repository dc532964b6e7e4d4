// How oppressive the room is, from 0 to 1. The wall shows it, and the drone sounds it. Both are
// full at dawn's temperature, but each fades toward a mark of its own.
import ./day { Day }
import ./diary
import ./hours { Second }
import ./jars { Jar, gram }
import ./ledger { dawn_temperature, joules_per_gram, joules_per_tenth }
import ./sweat

// Temperatures are in tenths of a degree Celsius.
const mild_temperature = 300

// The wall's mark is the same on every day.
pub fn of_wall(temperature: Int) -> F64 { above(mild_temperature, temperature) }

// The drone's mark depends on what the day was filled for.
pub fn of_drone(day: Day, temperature: Int) -> F64 { above(silent_temperature(day), temperature) }

pub fn above(mark: Int, temperature: Int) -> F64 {
  require 300 <= mark < 360
  claim if temperature <= mark { result == 0.0 } else { 0.0 < result <= 1.0 }
  claim if temperature >= 360 { result == 1.0 }

  (F64(temperature - mark) / F64(dawn_temperature - mark)).clamp(0.0, 1.0)
}

// The drone fades with every tenth of a degree, and doesn't just stop.
pub proof fn cooler_room_swelters_less(cooler: Int, warmer: Int, mark: Int) {
  require 300 <= mark <= cooler < warmer <= 360
  claim above(mark, cooler) < above(mark, warmer)
}

// The drone is silent from this temperature down. Shaded jars may never cool the room to 30 °C.
pub fn silent_temperature(day: Day) -> Int {
  // Any room is cooler by noon than at dawn, so the drone always has some way to fall.
  claim 300 <= result < 360

  // This runs at every frame, so it reads the fillings and doesn't work out a second day.
  sweated = day.diaries.sum(diary => diary.planned_loss() / gram)

  // Even the least that the jars can sweat outweighs the walls and the door.
  prove every at in 0..12 {
    day.diaries[at].planned_loss() / gram
      >= 360 * sweat.least_in_a_minute(Jar.all[at], day.planned.is_door_open) / gram
  }

  with_door_open = if day.planned.is_door_open { hours.minutes_to_noon } else { 0 }
  warmed = ledger.warming(hours.minutes_to_noon, with_door_open)
  max(mild_temperature, dawn_temperature + warmed - sweated * joules_per_gram / joules_per_tenth)
}

// The mark is the undisturbed noon's own temperature, and no change moves it.
pub proof fn drone_ends_at_the_undisturbed_noon(day: Day, undisturbed: Day) {
  require undisturbed.is_morning_undisturbed() and day.is_filled_like(undisturbed)
  claim silent_temperature(day) == max(300, ledger.of(undisturbed, hours.noon).temperature)

  lines = ledger.of(undisturbed, hours.noon).lines
  prove every at in 0..12 {
    undisturbed.diaries[at].lost(hours.noon) == day.diaries[at].planned_loss()
  } by {
    diary.loses_what_it_was_filled_for(undisturbed.diaries[at])
  }

  prove every at in 0..12 { lines[at].sweated == day.diaries[at].planned_loss() / gram }
  prove lines.sum(row => row.sweated) == day.diaries.sum(diary => diary.planned_loss() / gram)
  prove undisturbed.minutes_door_was_open(hours.noon)
    == if day.planned.is_door_open { 360 } else { 0 }

  // The same warmth is let in, and the same water carries it off.
  prove ledger.of(undisturbed, hours.noon).warmed == if day.planned.is_door_open { 28 } else { 10 }
  prove ledger.of(undisturbed, hours.noon).totals.sweated
    == day.diaries.sum(diary => diary.planned_loss() / gram)
}

// Only sweat cools the room, so a pour alters neither the temperature nor the drone's mark.
pub proof fn pours_leave_the_heat_alone(poured: Day, day: Day, second: Second) {
  require poured.differs_only_in_pours(day)
  claim ledger.of(poured, second).temperature == ledger.of(day, second).temperature
    and silent_temperature(poured) == silent_temperature(day)

  // Each jar sweats the same, and was filled to.
  (one, other) = (ledger.of(poured, second), ledger.of(day, second))
  prove every at in 0..12 { poured.diaries[at].losses == day.diaries[at].losses }
  prove every at in 0..12 { one.lines[at].sweated == other.lines[at].sweated }
  prove one.totals.sweated == other.totals.sweated
  prove one.warmed == other.warmed
  prove every at in 0..12 {
    poured.diaries[at].planned_loss() == day.diaries[at].planned_loss()
  }

  prove poured.diaries.sum(diary => diary.planned_loss() / gram)
    == day.diaries.sum(diary => diary.planned_loss() / gram)
}
