// A whole day of the piece, from dawn to dusk. What's still to come is worked out as if the room
// stayed as it is, so a forecast of noon and noon itself are the same numbers.
import ./diary { Diary }
import ./hours { Second, minutes_to_dusk, minutes_to_noon }
import ./jars { Chord, Jar, jar_count }
import ./room { Room }

pub type Day {
  pub readonly chord: Chord,
  // The room that the jars were filled for.
  pub readonly planned: Room,
  // The room in each minute, and then as it's left for the night.
  rooms: List<Room>,
  pub readonly diaries: List<Diary>,
}
  claim @rooms.size == minutes_to_dusk + 1 and @diaries.size == jar_count
  claim every index, diary in @diaries {
    Int(diary.jar) == index and diary.chord == @chord and diary.planned == @planned.place(diary.jar)
  }
  claim every diary in @diaries {
    every minute, place in diary.places { place == @rooms[minute].place(diary.jar) }
  }

// Fills every jar for this room and this chord.
pub fn Day.new(planned: Room, chord: Chord) -> Day {
  claim result.chord == chord and result.planned == planned and result.is_morning_undisturbed()
  claim result.is_undisturbed()
  claim never panics

  diaries = Jar.all.map(jar => Diary(jar, chord, planned.place(jar)))
  Day { chord, planned, rooms: List.filled(minutes_to_dusk + 1, planned), diaries }
}

// A claim about a var that holds a Day needs to be shown that there is one.
pub spec fn example() -> Day { Day(Room(), :major) }

pub spec fn Day.is_filled_like(self, other: Day) -> Bool {
  @chord == other.chord and @planned == other.planned
}

pub fn Day.diary(self, jar: Jar) -> read Diary {
  claim result.jar == jar

  @diaries[Int(jar)]
}

// A change counts from the next whole minute, so it can't alter a note that has been heard.
fn first_open_minute(second: Second) -> Int { second.ceil_div(60) }

pub fn Day.room(self, second: Second) -> Room { @rooms[first_open_minute(second)] }

// Rearranges the room for the rest of the day.
pub fn Day.change(edit self, second: Second, room: Room) {
  claim @room(second) == room and @room(hours.dusk) == room
  claim @is_filled_like(old self)
  claim never panics
  claim every minute, now in @rooms {
    now == if minute * 60 < second { (old @rooms)[minute] } else { room }
  }

  // Nothing that has been heard is altered, so the afternoon is too late to spoil noon.
  claim every jar: Jar {
    every earlier in 0..=second {
      @diary(jar).water(earlier) == (old self).diary(jar).water(earlier)
    }
  }

  claim if second >= hours.noon { @is_morning_undisturbed() == old @is_morning_undisturbed() }

  from = first_open_minute(second)
  @rooms[from..].fill(room)
  for edit diary in @diaries { diary.change(from, room.place(diary.jar)) }
}

pub fn Day.is_morning_undisturbed(self) -> Bool {
  claim result == every minute in 0..6 * 60 { @rooms[minute] == @planned }
  claim if @is_undisturbed() { result }

  @rooms[..minutes_to_noon].all(room => room == @planned)
}

pub fn Day.is_undisturbed(self) -> Bool {
  // The claims on Undo and on tomorrow rely on this, so it has to cover the night as well.
  claim result == every minute in 0..=12 * 60 { @rooms[minute] == @planned }

  @rooms.all(room => room == @planned)
}

pub fn Day.minutes_door_was_open(self, second: Second) -> Int {
  @rooms[..second / 60].count(room => room.is_door_open)
}

// Tomorrow's jars are filled for the room as it's left tonight.
pub fn Day.next(self, chord: Chord) -> Day {
  claim result.planned == @room(hours.dusk) and result.chord == chord
  claim result.is_morning_undisturbed() and result.is_undisturbed()

  Day(@room(hours.dusk), chord)
}

pub proof fn undisturbed_morning_reaches_its_chord(day: Day, jar: Jar) {
  require day.is_morning_undisturbed()
  claim day.diary(jar).pitch(hours.noon) == F64(jars.part(jar, day.chord))

  diary.sings_its_part_at_noon(day.diary(jar))
}
