// A day's pours, as the page tells of them. Ladling is a pour too.
import fields
import ./day { Day }
import ./diary { Diary }
import ./hours { Minute, Second, minutes_to_dusk }
import ./jars { Jar, gram }

pub table Measure | millilitres: Int {
  spoonful        | 5
  cup             | 50
}

// `amount` is in millilitres, and can come to 0.
pub data Pour { minute: Minute, jar: Jar, amount: Int, is_ladled: Bool }

pub Pour is fields.Fields

pub fn at(diary: Diary, minute: Minute) -> Pour? {
  spec before = diary.supply(minute * 60)
  spec after = diary.supply(minute * 60 + 60)
  claim (result is none) == (before == after)
  claim if result is some(pour) {
    pour.minute == minute
      and pour.jar == diary.jar
      and pour.amount == after / 1000 - before / 1000
      and pour.is_ladled == (after < before)
  }

  water = diary.poured_in(minute)
  if water == 0 { return none }
  amount = added(diary, minute * 60, minute * 60 + 60)
  Pour { minute, jar: diary.jar, amount, is_ladled: water < 0 }
}

// Rounding the supplies, and not their difference, makes the pours add up to the ledger's figure.
pub fn added(diary: Diary, from: Second, to: Second) -> Int {
  diary.supply(to) / gram - diary.supply(from) / gram
}

// The jar's pours that flow at some time between these two seconds.
pub fn between(diary: Diary, from: Second, to: Second) -> List<Pour> {
  var found = List<Pour>()
  for minute in from / 60..to.ceil_div(60) {
    if at(diary, minute) is some(pour) { found.push(pour) }
  }

  found
}

// They're in order of time, and then of the jars.
pub fn of_all_jars(today: Day) -> List<Pour> {
  var found = List<Pour>()
  for minute in 0..minutes_to_dusk {
    for diary in today.diaries {
      if at(diary, minute) is some(pour) { found.push(pour) }
    }
  }

  found
}

// Those of an earlier list that were to start after a change at this second, and are now gone.
pub fn replaced(before: [Pour], today: Day, second: Second) -> List<Pour> {
  from = day.first_open_minute(second)
  before.filter(pour => pour.minute > from and at(today.diary(pour.jar), pour.minute) is none)
}
