// A whole day of the piece, from dawn to dusk. What's still to come is worked out from the changes
// made so far, so a forecast of noon and noon itself are the same numbers.
import ./diary { Diary, Spare, SparesLeft }
import ./hours { Minute, MinuteOrDusk, Second, minutes_to_dusk, minutes_to_noon }
import ./jars { Chord, Jar, jar_count }
import ./room { Place, Room, Spot }

pub type Day {
  pub readonly chord: Chord,
  // The room that the jars were filled for.
  pub readonly planned: Room,
  // The room in each minute, and then as it's left for the night.
  pub readonly rooms: List<Room>,
  pub readonly diaries: List<Diary>,
}
  claim @rooms.size == minutes_to_dusk + 1 and @diaries.size == jar_count
  claim every index, diary in @diaries {
    Int(diary.jar) == index and diary.chord == @chord and diary.planned == @planned.place(diary.jar)
  }
  claim every diary in @diaries {
    every minute, place in diary.places { place == @rooms[minute].place(diary.jar) }
  }

// Fills every jar for this room and this chord.
pub fn Day.new(planned: Room, chord: Chord) -> Day {
  claim result.chord == chord and result.planned == planned and result.is_undisturbed()
  claim never panics

  diaries = Jar.all.map(jar => Diary(jar, chord, planned.place(jar)))
  Day { chord, planned, rooms: List.filled(minutes_to_dusk + 1, planned), diaries }
}

// A claim about a var that holds a Day needs to be shown that there is one.
pub spec fn example() -> Day { Day(Room(), :major) }

pub spec fn Day.is_filled_like(self, other: Day) -> Bool {
  @chord == other.chord and @planned == other.planned
}

pub fn Day.diary(self, jar: Jar) -> read Diary {
  claim result.jar == jar

  @diaries[Int(jar)]
}

// A change counts from the next whole minute, so it can't alter a note that has been heard.
pub fn first_open_minute(second: Second) -> Int { second.ceil_div(60) }

pub fn Day.room(self, second: Second) -> Room { @rooms[first_open_minute(second)] }

// Sets a jar down for the rest of the day, as near as it can be to the spot that's wanted. Returns
// false if it stays where it is, and then its later moves stand too.
pub fn Day.move_jar(edit self, second: Second, jar: Jar, wanted: Spot) -> Bool {
  claim @differs_only_in_jar(old self, jar) and @has_same_past(old self, second)
  claim result == (@room(second).spot(jar) != old @room(second).spot(jar))
  claim if result {
    every later in second..=hours.dusk { @room(later).spot(jar) == @room(second).spot(jar) }
  } else {
    identical(self, old self)
  }

  claim never panics

  from = first_open_minute(second)
  here = @rooms[from].spot(jar)

  // A jar that's pushed against a wall or a neighbour stays, even if its spot is taken later.
  if room.nearest_free([@rooms[from]], jar, wanted) == here { return false }
  spot = room.nearest_free(@rooms[from..], jar, wanted) else return false
  if spot == here { return false }

  for edit later in @rooms[from..] { later.put(jar, spot) }
  @diaries[Int(jar)].change(places(@rooms, jar))
  proof same_changes_make_the_same_past(self, old self, second)
  true
}

pub data LaterMove { jar: Jar, second: Second }

// The first move that's still to come, and that keeps a jar from the spot where it would have gone.
pub fn Day.move_in_the_way(self, second: Second, jar: Jar, wanted: Spot) -> LaterMove? {
  // The jar that's named is another one, and it does move at that time.
  claim if result is some(later) {
    later.jar != jar
      and later.second >= second + 60
      and @room(later.second).spot(later.jar) != @room(later.second - 60).spot(later.jar)
  }

  claim never panics

  from = first_open_minute(second)
  spot = try room.nearest_free([@rooms[from]], jar, wanted)
  if spot == @rooms[from].spot(jar) { return none }
  for minute in from..=minutes_to_dusk {
    invariant @rooms[max(from, minute - 1)].is_free(jar, spot)

    other = @rooms[minute].jar_in_the_way(jar, spot) else continue
    return LaterMove { jar: other, second: minute * 60 }
  }

  none
}

// Opens or shuts the door for the rest of the day.
pub fn Day.toggle_door(edit self, second: Second) {
  claim @differs_only_in_door(old self) and @has_same_past(old self, second)
  claim every later in second..=hours.dusk {
    @room(later).is_door_open != old @room(second).is_door_open
  }

  claim never panics

  from = first_open_minute(second)
  is_open = not @rooms[from].is_door_open
  for edit later in @rooms[from..] { later.is_door_open = is_open }
  for edit diary in @diaries { diary.change(places(@rooms, diary.jar)) }
  proof same_changes_make_the_same_past(self, old self, second)
}

pub type Refusal = too_late | too_little | too_much

// Adds to the jar's pour in the next whole minute, and drops its later ones. `water` is negative
// for ladling.
pub fn Day.pour(edit self, second: Second, jar: Jar, water: Int) {
  // It's refused just when it can't start, or the supply would leave its limits. The upper one is
  // spelled out, so that a slip in `diary.most_spare` breaks this claim.
  spec start = second.ceil_div(60) * 60
  spec at_noon = jar.capacity - jar.tuned_hollow(old @chord)
  claim succeeds
    == (start < hours.dusk
      and at_noon <= old @diary(jar).supply(start + 60) + water <= at_noon + 1_550_000)

  claim if fails { identical(self, old self) }
  claim if succeeds {
    every later in start + 60..=hours.dusk {
      @diary(jar).supply(later) == old @diary(jar).supply(start + 60) + water
    }
  }

  claim @differs_only_in_pours(old self) and @has_same_past(old self, second)
  claim every other: Jar { other == jar or @diary(other) == old @diary(other) }
  claim never panics

  from = first_open_minute(second)
  if from == minutes_to_dusk { fail Refusal.too_late }
  spare = @diary(jar).spares[from + 1]
  if water < -spare { fail Refusal.too_little }
  if water > diary.most_spare - spare { fail Refusal.too_much }
  @diaries[Int(jar)].pour_to(from, Spare(spare + water))
  proof same_changes_make_the_same_past(self, old self, second)
}

// Takes one pour out of the day, unless a later one depends on it.
pub fn Day.take_back(edit self, jar: Jar, minute: Minute) {
  // It's refused just when the supply would leave its limits, and never for a jar's last pour.
  claim succeeds == (old self).can_do_without(jar, minute)
  claim if every later in minute + 1..minutes_to_dusk { old @diary(jar).poured_in(later) == 0 } {
    succeeds
  }

  claim if fails { identical(self, old self) } else { @lacks_only(old self, jar, minute) }
  claim @differs_only_in_pours(old self) and @has_same_past(old self, minute * 60)
  claim never panics

  @diaries[Int(jar)].take_back(minute)
  proof same_changes_make_the_same_past(self, old self, minute * 60)
}

// The limit is spelled out, as it is for a pour, and for the same reason.
pub spec fn Day.can_do_without(self, jar: Jar, minute: Minute) -> Bool {
  water = @diary(jar).supply(minute * 60 + 60) - @diary(jar).supply(minute * 60)
  at_noon = jar.capacity - jar.tuned_hollow(@chord)
  every later in minute + 1..=minutes_to_dusk {
    at_noon <= @diary(jar).supply(later * 60) - water <= at_noon + 1_550_000
  }
}

// That pour is gone, and every other has the same time and the same water.
pub spec fn Day.lacks_only(self, before: Day, jar: Jar, minute: Minute) -> Bool {
  every other: Jar {
    every at in 0..minutes_to_dusk {
      @diary(other).poured_in(at)
        == if other == jar and at == minute { 0 } else { before.diary(other).poured_in(at) }
    }
  }
}

// The last pour that can help starts at 11:59.
pub fn is_in_time_for_noon(second: Second) -> Bool {
  claim result == (second <= (5 * 60 + 59) * 60)

  first_open_minute(second) < minutes_to_noon
}

// Gives each jar that would miss noon the pour that lands it on its part.
pub fn Day.rescue(edit self, second: Second) {
  proved require is_in_time_for_noon(second)
  claim every jar: Jar { @diary(jar).pitch(hours.noon) == F64(jars.part(jar, @chord)) }
  claim every jar: Jar {
    if old @diary(jar).pitch(hours.noon) == F64(jars.part(jar, @chord)) {
      @diary(jar) == old @diary(jar)
    }
  }

  claim @differs_only_in_pours(old self) and @has_same_past(old self, second)
  claim never panics

  for edit diary in @diaries { diary.rescue(first_open_minute(second)) }
  proof same_changes_make_the_same_past(self, old self, second)
}

// What a jar feels in each minute of the day.
fn places(rooms: [Room], jar: Jar) -> List<Place> {
  rooms[..minutes_to_dusk].map(room => room.place(jar))
}

// A jar's place includes the door, so this covers that too.
pub spec fn Day.differs_only_in_jar(self, before: Day, jar: Jar) -> Bool {
  @has_same_pours(before) and every minute, now in @rooms {
    every other: Jar {
      other == jar or now.place(other) == before.rooms[minute].place(other)
    }
  }
}

pub spec fn Day.differs_only_in_door(self, before: Day) -> Bool {
  @has_same_pours(before) and every minute, now in @rooms {
    every jar: Jar { now.spot(jar) == before.rooms[minute].spot(jar) }
  }
}

spec fn Day.has_same_pours(self, before: Day) -> Bool {
  every jar: Jar { @diary(jar).spares == before.diary(jar).spares }
}

pub spec fn Day.differs_only_in_pours(self, before: Day) -> Bool {
  @is_filled_like(before)
    and @rooms == before.rooms
    and every jar: Jar { @diary(jar).losses == before.diary(jar).losses }
}

// Nothing that has been heard is altered, so the afternoon is too late to spoil noon.
pub spec fn Day.has_same_past(self, before: Day, second: Second) -> Bool {
  @is_filled_like(before)
    and every minute, now in @rooms { minute * 60 >= second or now == before.rooms[minute] }
    and every jar: Jar {
      every earlier in 0..=second {
        @diary(jar).water(earlier) == before.diary(jar).water(earlier)
      }
    }
    and (second < hours.noon or @is_morning_undisturbed() == before.is_morning_undisturbed())
}

proof fn same_changes_make_the_same_past(one: Day, other: Day, second: Second) {
  require one.is_filled_like(other)
  require every minute, now in one.rooms { minute * 60 >= second or now == other.rooms[minute] }
  require every jar: Jar {
    every minute in 0..=first_open_minute(second) {
      one.diary(jar).spares[minute] == other.diary(jar).spares[minute]
    }
  }

  claim one.has_same_past(other, second)

  prove every jar: Jar {
    every minute in 0..=first_open_minute(second) {
      one.diary(jar).losses[minute] == other.diary(jar).losses[minute]
    }
  } by {
    diary.same_places_lose_the_same(one.diary(jar), other.diary(jar), first_open_minute(second))
  }
}

pub fn Day.is_morning_undisturbed(self) -> Bool {
  claim result
    == ((every minute in 0..6 * 60 { @rooms[minute] == @planned }) and @has_no_pours(6 * 60))

  // So a claim that a whole day is undisturbed covers its morning.
  claim if @is_undisturbed() { result }

  @rooms[..minutes_to_noon].all(room => room == @planned)
    and @diaries.all(diary => diary.has_no_pours(minutes_to_noon))
}

pub fn Day.is_undisturbed(self) -> Bool {
  // The claims on Undo and on tomorrow rely on this, so it has to cover the night as well.
  claim result
    == ((every minute in 0..=12 * 60 { @rooms[minute] == @planned }) and @has_no_pours(12 * 60))

  @rooms.all(room => room == @planned)
    and @diaries.all(diary => diary.has_no_pours(minutes_to_dusk))
}

spec fn Day.has_no_pours(self, minutes: MinuteOrDusk) -> Bool {
  every diary in @diaries {
    every minute in 0..=minutes { diary.spares[minute] == diary.spares[0] }
  }
}

pub fn Day.minutes_door_was_open(self, second: Second) -> Int {
  @rooms[..second / 60].count(room => room.is_door_open)
}

// Tomorrow's jars are filled for the room as it's left tonight.
pub fn Day.next(self, chord: Chord) -> Day {
  claim result.planned == @room(hours.dusk) and result.chord == chord
  claim result.is_undisturbed()

  Day(@room(hours.dusk), chord)
}

pub type SparesLeftByJar = Map<Jar, SparesLeft>

// A day that already has these rooms and these pours. Only rebuilding.stet needs one.
pub fn Day.restored(
  planned: Room,
  chord: Chord,
  take rooms: List<Room>,
  spares_left: SparesLeftByJar,
) -> Day {
  proved require rooms.size == minutes_to_dusk + 1
  claim result.planned == planned and result.chord == chord and result.rooms == rooms
  claim every one in result.diaries {
    diary.spares_follow(one.spares, spares_left.get(one.jar) else SparesLeft())
  }

  claim never panics

  var diaries = Day(planned, chord).diaries
  for edit diary in diaries {
    diary.change(places(rooms, diary.jar))
    diary.restore(spares_left.get(diary.jar) else SparesLeft())
  }

  Day { chord, planned, rooms, diaries }
}

pub proof fn undisturbed_morning_reaches_its_chord(day: Day, jar: Jar) {
  require day.is_morning_undisturbed()
  claim day.diary(jar).pitch(hours.noon) == F64(jars.part(jar, day.chord))

  diary.sings_its_part_at_noon(day.diary(jar))
}
