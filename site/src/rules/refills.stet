// The fresh fillings that tomorrow needs, in millilitres.
import fields
import ./day { Day }
import ./jars { Chord, Jar, gram }

pub data Refill { jar: Jar, today: Int, change: Int, tomorrow: Int }

pub Refill is fields.Fields

// The jars whose fillings differ between two days.
pub fn between(today: Day, tomorrow: Day) -> List<Refill> {
  claim every refill in result { refill.today + refill.change == refill.tomorrow }
  claim every refill in result {
    refill.today == today.diary(refill.jar).filling / 1000
      and refill.tomorrow == tomorrow.diary(refill.jar).filling / 1000
  }

  // A jar is listed once if it needs a fresh filling, however slight, and otherwise not at all.
  claim every jar: Jar {
    result.any(refill => refill.jar == jar)
      == (today.diary(jar).filling != tomorrow.diary(jar).filling)
  }

  claim every at in 1..result.size { Int(result[at - 1].jar) < Int(result[at].jar) }

  changed = Jar.all.filter(jar => today.diary(jar).filling != tomorrow.diary(jar).filling)
  listed = changed.map(jar => {
    (before, after) = (today.diary(jar).filling / gram, tomorrow.diary(jar).filling / gram)
    Refill { jar, today: before, change: after - before, tomorrow: after }
  })

  // The list has just the jars that changed.
  prove every at, jar in changed { listed[at].jar == jar }
  prove every jar: Jar { listed.any(refill => refill.jar == jar) == changed.has(jar) }
  listed
}

pub proof fn pours_leave_tomorrow_alone(poured: Day, day: Day, chord: Chord, jar: Jar) {
  require poured.differs_only_in_pours(day)
  claim poured.next(chord).diary(jar).filling == day.next(chord).diary(jar).filling
}
