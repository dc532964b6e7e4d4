// Boils a day down to its changes, and rebuilds the very same day from them. These are what
// keepsake.stet writes.
import ./day { Day, SparesLeftByJar }
import ./diary { Diary, SparesLeft }
import ./hours { MinuteOrDusk, minutes_to_dusk }
import ./jars { Chord, jar_count }
import ./room { Room }

// The whole room, from each minute in which it differs from the one before.
pub type Rearrangements = Map<MinuteOrDusk, Room>

pub fn rearrangements_of(today: Day) -> Rearrangements {
  claim rooms_follow(today.rooms, today.planned, result)

  var found = Rearrangements()
  for minute, now in today.rooms {
    // The minutes so far are covered, and nothing is yet said of a later one.
    invariant rooms_follow(today.rooms[..minute], today.planned, found)
    invariant every rearranged, _ in found { rearranged < minute }

    before = if minute == 0 { today.planned } else { today.rooms[minute - 1] }
    if now != before { found[minute] = now }
  }

  found
}

pub fn spares_left_of(today: Day) -> SparesLeftByJar {
  claim diaries_follow(today.diaries, result)

  Map.of(today.diaries, diary => (diary.jar, diary.spares_left()))
}

pub fn rebuild(
  planned: Room,
  chord: Chord,
  rearrangements: Rearrangements,
  spares_left: SparesLeftByJar,
) -> Day {
  claim result.planned == planned and result.chord == chord
  claim rooms_follow(result.rooms, planned, rearrangements)
  claim diaries_follow(result.diaries, spares_left)
  claim never panics

  var rooms = List<Room>()
  for minute in 0..=minutes_to_dusk {
    rooms.push(rearrangements.get(minute) else rooms.last() else planned)
  }

  Day.restored(planned, chord, rooms, spares_left)
}

// Each minute's room is the one that's listed for it, or else the same as before.
spec fn rooms_follow(rooms: [Room], planned: Room, rearrangements: Rearrangements) -> Bool {
  every minute, now in rooms {
    now == (rearrangements.get(minute) else if minute == 0 { planned } else { rooms[minute - 1] })
  }
}

spec fn diaries_follow(diaries: [Diary], spares_left: SparesLeftByJar) -> Bool {
  every one in diaries {
    diary.spares_follow(one.spares, spares_left.get(one.jar) else SparesLeft())
  }
}

pub proof fn gives_back_the_whole_day(
  today: Day,
  rearrangements: Rearrangements,
  spares_left: SparesLeftByJar,
) {
  require rearrangements == rearrangements_of(today) and spares_left == spares_left_of(today)
  claim rebuild(today.planned, today.chord, rearrangements, spares_left) == today

  prove every one in today.diaries {
    diary.spares_follow(one.spares, spares_left.get(one.jar) else SparesLeft())
  } by {
    given = spares_left.get(one.jar) else SparesLeft()
    own = spares_left_of(today).get(one.jar) else SparesLeft()

    // Equal maps may be in different orders, but they give the same for each minute.
    prove given == own
  }

  is_rebuilt_from(today, rearrangements, spares_left)
}

// A day that has no pours left is the one that its moves and its door make by themselves.
pub proof fn pours_leave_no_trace(today: Day, rearrangements: Rearrangements) {
  require rearrangements == rearrangements_of(today)
  require every one in today.diaries {
    every minute in 0..minutes_to_dusk { one.poured_in(minute) == 0 }
  }

  claim rebuild(today.planned, today.chord, rearrangements, Map()) == today

  is_rebuilt_from(today, rearrangements, Map())
}

proof fn is_rebuilt_from(today: Day, rearrangements: Rearrangements, spares_left: SparesLeftByJar) {
  require rearrangements == rearrangements_of(today) and diaries_follow(today.diaries, spares_left)
  claim rebuild(today.planned, today.chord, rearrangements, spares_left) == today

  again = rebuild(today.planned, today.chord, rearrangements, spares_left)
  same_rearrangements_give_the_same_rooms(
    again.rooms, today.rooms, today.planned, rearrangements, today.rooms.size,
  )
  prove every at in 0..jar_count { again.diaries[at].losses == today.diaries[at].losses } by {
    diary.same_places_lose_the_same(again.diaries[at], today.diaries[at], minutes_to_dusk)
  }

  prove every at in 0..jar_count { again.diaries[at].spares == today.diaries[at].spares } by {
    left = spares_left.get(today.diaries[at].jar) else SparesLeft()
    diary.same_pours_leave_the_same(again.diaries[at], today.diaries[at], left, minutes_to_dusk)
  }
}

proof fn same_rearrangements_give_the_same_rooms(
  one: [Room],
  other: [Room],
  planned: Room,
  rearrangements: Rearrangements,
  minutes: Int,
) {
  require rooms_follow(one, planned, rearrangements)
    and rooms_follow(other, planned, rearrangements)
  require 0 <= minutes <= one.size and minutes <= other.size
  claim every minute in 0..minutes { one[minute] == other[minute] }

  if minutes > 0 {
    same_rearrangements_give_the_same_rooms(one, other, planned, rearrangements, minutes - 1)
  }
}
