// A day's pours, as the page tells of them. Ladling is a pour too.
import fields
import ./day { Day }
import ./diary { Diary }
import ./hours { Minute, Second, minutes_to_dusk }
import ./jars { Jar, gram }
import ./rebuilding { Rearrangements }

pub table Measure | millilitres: Int {
  spoonful        | 5
  cup             | 50
}

// `amount` is in millilitres, and can come to 0.
pub data Pour { minute: Minute, jar: Jar, amount: Int, is_ladled: Bool }

pub Pour is fields.Fields

pub fn at(diary: Diary, minute: Minute) -> Pour? {
  spec before = diary.supply(minute * 60)
  spec after = diary.supply(minute * 60 + 60)
  claim (result is none) == (before == after)
  claim if result is some(pour) {
    pour.minute == minute
      and pour.jar == diary.jar
      and pour.amount == after / 1000 - before / 1000
      and pour.is_ladled == (after < before)
  }

  water = diary.poured_in(minute)
  if water == 0 { return none }
  amount = added(diary, minute * 60, minute * 60 + 60)
  Pour { minute, jar: diary.jar, amount, is_ladled: water < 0 }
}

// Rounding the supplies, and not their difference, makes the pours add up to the ledger's figure.
pub fn added(diary: Diary, from: Second, to: Second) -> Int {
  diary.supply(to) / gram - diary.supply(from) / gram
}

// The jar's pours that flow at some time between these two seconds.
pub fn between(diary: Diary, from: Second, to: Second) -> List<Pour> {
  claim every pour in result {
    at(diary, pour.minute) == pour and from < pour.minute * 60 + 60 and pour.minute * 60 < to
  }

  claim every minute in 0..minutes_to_dusk {
    if from < minute * 60 + 60 and minute * 60 < to and at(diary, minute) is some(pour) {
      result.has(pour)
    }
  }

  var found = List<Pour>()
  for minute in from / 60..to.ceil_div(60) {
    if at(diary, minute) is some(pour) { found.push(pour) }
  }

  found
}

pub fn of_all_jars(today: Day) -> List<Pour> {
  // Every pour is listed, and nothing else, by time and then in the order of the jars.
  claim every pour in result { at(today.diary(pour.jar), pour.minute) == pour }
  claim every minute in 0..minutes_to_dusk {
    every diary in today.diaries {
      if at(diary, minute) is some(pour) { result.has(pour) }
    }
  }

  claim every index in 1..result.size { rank(result[index - 1]) < rank(result[index]) }

  var found = List<Pour>()
  for minute in 0..minutes_to_dusk {
    invariant is_in_order_before(found, minute * 12)

    for index, diary in today.diaries {
      invariant is_in_order_before(found, minute * 12 + index)

      if at(diary, minute) is some(pour) { found.push(pour) }
    }
  }

  found
}

pub proof fn empty_list_is_a_day_without_pours(today: Day, rearrangements: Rearrangements) {
  require of_all_jars(today).is_empty() and rearrangements == rebuilding.rearrangements_of(today)
  claim today == rebuilding.rebuild(today.planned, today.chord, rearrangements, Map())

  rebuilding.pours_leave_no_trace(today, rearrangements)
}

spec fn rank(pour: Pour) -> Int { pour.minute * 12 + Int(pour.jar) }

spec fn is_in_order_before(pours: [Pour], limit: Int) -> Bool {
  (every pour in pours { rank(pour) < limit })
    and every index in 1..pours.size { rank(pours[index - 1]) < rank(pours[index]) }
}

// Those of an earlier list that were to start after a change at this second, and are now gone.
pub fn replaced(before: [Pour], today: Day, second: Second) -> List<Pour> {
  from = day.first_open_minute(second)
  before.filter(pour => pour.minute > from and at(today.diary(pour.jar), pour.minute) is none)
}
