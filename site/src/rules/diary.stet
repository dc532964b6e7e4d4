// One jar's day: how it was filled, where it stands in each minute, what's poured in or ladled out,
// and the water that it loses. Its pitch, its notes and its cooling are all read from this one
// record.
import ./hours { Minute, Second, minutes_to_dusk, minutes_to_noon }
import ./jars { Chord, Jar }
import ./room { Place }
import ./sweat

// A jar's supply is its filling, plus what's been poured in, less what's been ladled. Its spare
// water is how far that's above what it holds at a pure noon, so it's what the jar has to sweat.
pub type Spare = Int where 0 <= it <= most_spare

// Claims spell this out as 1_550_000, from README.md's 1,550 ml. If they used the name, a slip
// here would change them along with the code, and they would still be proved.
pub const most_spare = 1_550 * jars.gram

pub type Diary {
  pub readonly jar: Jar,
  pub readonly chord: Chord,
  // The place that the jar was filled for.
  pub readonly planned: Place,
  pub readonly filling: Int,
  pub readonly places: List<Place>,
  // The water that's gone by the start of each minute, and by dusk.
  pub readonly losses: List<Int>,
  // The spare water at the same times. A pour is a step from one to the next.
  pub readonly spares: List<Spare>,
}
  claim @places.size == minutes_to_dusk and is_tally(@losses, @jar, @places)
  claim every minute, lost in @losses { 0 <= lost <= minute * sweat.most_in_a_minute }
  claim @filling == filling_for(@jar, @chord, @planned)
  claim @spares.size == minutes_to_dusk + 1 and @jar.tuned_water(@chord) + @spares[0] == @filling

spec fn is_tally(losses: [Int], jar: Jar, places: [Place]) -> Bool {
  losses.size == places.size + 1 and losses[0] == 0 and every minute, place in places {
    losses[minute + 1] == losses[minute] + sweat.in_minute(jar, place, minute)
  }
}

// What a jar loses in the first minutes of the day, if it's left alone.
spec fn steady_loss(jar: Jar, place: Place, minutes: Int) -> Int {
  if not (0 < minutes <= minutes_to_dusk) { return 0 }
  steady_loss(jar, place, minutes - 1) + sweat.in_minute(jar, place, minutes - 1)
}

// A jar needs the water that it should hold at noon, and all that it will have lost by then.
pub fn filling_for(jar: Jar, chord: Chord, place: Place) -> Int {
  spec at_noon = jar.capacity - jar.tuned_hollow(chord)
  claim result == at_noon + steady_loss(jar, place, minutes_to_noon)
  spec least = sweat.least_in_a_minute(jar, place.is_door_open)
  claim minutes_to_noon * least <= result - at_noon <= minutes_to_noon * sweat.most_in_a_minute

  var lost = 0
  for minute in 0..minutes_to_noon {
    // This is the sum that an undisturbed diary's tally comes to, in `loses_as_planned`.
    invariant lost == steady_loss(jar, place, minute)
    invariant lost >= minute * sweat.least_in_a_minute(jar, place.is_door_open)

    lost += sweat.in_minute(jar, place, minute)
  }

  jar.tuned_water(chord) + lost
}

fn tally(jar: Jar, places: [Place]) -> List<Int> {
  require places.size == minutes_to_dusk
  claim is_tally(result, jar, places)
  claim every minute, lost in result { 0 <= lost <= minute * sweat.most_in_a_minute }

  var losses: List<Int> = [0]
  for minute, place in places {
    losses.push(losses[minute] + sweat.in_minute(jar, place, minute))
  }

  losses
}

pub fn Diary.new(jar: Jar, chord: Chord, planned: Place) -> Diary {
  places = List.filled(minutes_to_dusk, planned)
  losses = tally(jar, places)
  filling = filling_for(jar, chord, planned)
  spares = List.filled(minutes_to_dusk + 1, Spare(filling - jar.tuned_water(chord)))
  Diary { jar, chord, planned, filling, places, losses, spares }
}

// Gives the jar a new place for each minute of the day.
pub fn Diary.change(edit self, take places: List<Place>) {
  require places.size == minutes_to_dusk
  claim identical(self, Diary { ..old self, places, losses: @losses })

  // The losses stay as they were until the places differ.
  claim every minute in 0..=minutes_to_dusk {
    if every earlier in 0..minute { @places[earlier] == (old @places)[earlier] } {
      @losses[minute] == (old @losses)[minute]
    }
  }

  @places = places
  @losses = tally(@jar, @places)
}

// Makes this minute's pour whatever leaves this much to spare, and drops the later pours.
pub fn Diary.pour_to(edit self, minute: Minute, spare: Spare) {
  claim identical(self, Diary { ..old self, spares: @spares })
  claim every at, now in @spares {
    now == if at <= minute { (old @spares)[at] } else { spare }
  }

  @spares[minute + 1..].fill(spare)
}

// This is negative for ladling.
pub fn Diary.poured_in(self, minute: Minute) -> Int { @spares[minute + 1] - @spares[minute] }

// The first later pour that would take the supply past a limit, if an earlier one were taken back.
pub data DependentPour { minute: Minute }

// Takes this minute's pour out of the day. The later ones keep their water.
pub fn Diary.take_back(edit self, minute: Minute) {
  claim identical(self, Diary { ..old self, spares: @spares })
  claim succeeds == every later in minute + 1..=minutes_to_dusk {
    0 <= (old @spares)[later] - old @poured_in(minute) <= most_spare
  }

  claim if fails { identical(self, old self) }
  claim if succeeds {
    every at, now in @spares {
      now == (old @spares)[at] - if at <= minute { 0 } else { old @poured_in(minute) }
    }
  }

  // The pour that's named is a later one the other way, and it would pass a limit.
  claim if fails DependentPour { minute: later } {
    later > minute
      and @poured_in(later) != 0
      and (@poured_in(later) < 0) == (@poured_in(minute) > 0)
      and not (0 <= @spares[later + 1] - @poured_in(minute) <= most_spare)
  }

  claim never panics

  water = @poured_in(minute)
  for later in minute + 1..minutes_to_dusk {
    if Spare.of(@spares[later + 1] - water) is none { fail DependentPour { minute: later } }
  }

  for later in minute + 1..=minutes_to_dusk {
    // Those still to be shifted are the ones that were just checked.
    invariant every at in later..=minutes_to_dusk { 0 <= @spares[at] - water <= most_spare }

    @spares[later] = Spare(@spares[later] - water)
  }
}

// The spare water that each pour leaves, by the pour's minute. The supply's limit is in the type,
// so text that breaks it isn't read.
pub type SparesLeft = Map<Minute, Spare>

pub fn Diary.spares_left(self) -> SparesLeft {
  claim spares_follow(@spares, result)

  var left = SparesLeft()
  for minute in 0..minutes_to_dusk {
    // The minutes so far are covered, and nothing is yet said of a later one.
    invariant spares_follow(@spares[..=minute], left)
    invariant every poured, _ in left { poured < minute }

    if @poured_in(minute) != 0 { left[minute] = @spares[minute + 1] }
  }

  left
}

pub fn Diary.restore(edit self, left: SparesLeft) {
  claim identical(self, Diary { ..old self, spares: @spares })
  claim spares_follow(@spares, left)

  var spares: List<Spare> = [@spares[0]]
  for minute in 0..minutes_to_dusk { spares.push(left.get(minute) else spares[minute]) }
  @spares = spares
}

// The spare water steps to what's listed for each minute, and otherwise stays as it was.
pub spec fn spares_follow(spares: [Spare], left: SparesLeft) -> Bool {
  every minute in 0..min(spares.size - 1, minutes_to_dusk) {
    spares[minute + 1] == (left.get(minute) else spares[minute])
  }
}

pub proof fn same_pours_leave_the_same(one: Diary, other: Diary, left: SparesLeft, minutes: Int) {
  require spares_follow(one.spares, left) and spares_follow(other.spares, left)
  require one.spares[0] == other.spares[0] and 0 <= minutes <= minutes_to_dusk
  claim every minute in 0..=minutes { one.spares[minute] == other.spares[minute] }

  if minutes > 0 { same_pours_leave_the_same(one, other, left, minutes - 1) }
}

// What the jar was filled to lose by noon.
pub fn Diary.planned_loss(self) -> Int {
  claim result >= minutes_to_noon * sweat.least_in_a_minute(@jar, @planned.is_door_open)
  claim 0 <= result <= minutes_to_noon * sweat.most_in_a_minute

  @filling - @jar.tuned_water(@chord)
}

pub fn Diary.lost_in(self, minute: Minute) -> Int { @losses[minute + 1] - @losses[minute] }

// Within a minute, the water goes at a steady rate.
pub fn Diary.lost(self, second: Second) -> Int {
  claim @losses[second / 60] <= result <= @losses[second.ceil_div(60)]

  (minute, part) = (second / 60, second % 60)
  if part == 0 { return @losses[minute] }
  @losses[minute] + (@losses[minute + 1] - @losses[minute]) * part / 60
}

// A pour flows evenly through its minute.
pub fn Diary.supply(self, second: Second) -> Int {
  // The limit is spelled out, so that a slip in `most_spare` breaks this claim.
  spec at_noon = @jar.capacity - @jar.tuned_hollow(@chord)
  claim at_noon <= result <= at_noon + 1_550_000
  claim if second == 0 { result == @filling }

  (minute, part) = (second / 60, second % 60)
  flowed = if part == 0 { 0 } else { @poured_in(minute) * part / 60 }
  @jar.tuned_water(@chord) + @spares[minute] + flowed
}

pub fn Diary.water(self, second: Second) -> Int {
  // Whatever is done to a jar, it never overflows and never runs dry.
  claim 0 < result < @jar.capacity
  claim result + @lost(second) == @supply(second)

  @supply(second) - @lost(second)
}

pub fn Diary.hollow(self, second: Second) -> Int { @jar.capacity - @water(second) }

pub fn Diary.pitch(self, second: Second) -> F64 {
  claim result == F64(@jar.neck) / F64(@jar.capacity - @water(second)).sqrt()

  // Whatever is done to a jar, it stays well within hearing.
  claim 80.0 < result < 2_000.0

  proof jars.stays_within_hearing(@jar, @chord, @hollow(second))
  @jar.pitch(@hollow(second))
}

pub fn Diary.lands_on_its_part(self) -> Bool { @pitch(hours.noon) == F64(jars.part(@jar, @chord)) }

// Leaves a jar that would miss noon with just as much to spare as it will have sweated by then.
pub fn Diary.rescue(edit self, minute: Minute) {
  require minute < minutes_to_noon
  claim @lands_on_its_part()
  claim identical(self, Diary { ..old self, spares: @spares })
  claim if old @lands_on_its_part() {
    identical(self, old self)
  } else {
    every at, now in @spares {
      now == if at <= minute { (old @spares)[at] } else { @losses[minutes_to_noon] }
    }
  }

  if @lands_on_its_part() { return }
  @pour_to(minute, Spare(@lost(hours.noon)))
  proof jars.tuned_hollow_sings_the_part(@jar, @chord)
}

pub spec fn Diary.is_left_alone(self, minutes: Int) -> Bool {
  every minute in 0..minutes { @places[minute] == @planned }
}

pub fn Diary.has_no_pours(self, minutes: Int) -> Bool {
  require 0 <= minutes <= minutes_to_dusk
  claim result == every minute in 0..=minutes { @spares[minute] == @spares[0] }

  @spares[..=minutes].all(spare => spare == @spares[0])
}

pub proof fn sings_its_part_at_noon(diary: Diary) {
  require diary.is_left_alone(minutes_to_noon) and diary.has_no_pours(minutes_to_noon)
  claim diary.pitch(hours.noon) == F64(jars.part(diary.jar, diary.chord))

  loses_as_planned(diary, minutes_to_noon)
  jars.tuned_hollow_sings_the_part(diary.jar, diary.chord)
}

pub proof fn loses_what_it_was_filled_for(diary: Diary) {
  require diary.is_left_alone(minutes_to_noon)
  claim diary.lost(hours.noon) == diary.planned_loss()

  loses_as_planned(diary, minutes_to_noon)
}

pub proof fn same_places_lose_the_same(one: Diary, other: Diary, minutes: Int) {
  require one.jar == other.jar and 0 <= minutes <= minutes_to_dusk
  require every minute in 0..minutes { one.places[minute] == other.places[minute] }
  claim every minute in 0..=minutes { one.losses[minute] == other.losses[minute] }

  if minutes > 0 { same_places_lose_the_same(one, other, minutes - 1) }
}

proof fn loses_as_planned(diary: Diary, minutes: Int) {
  require 0 <= minutes <= minutes_to_dusk and diary.is_left_alone(minutes)
  claim diary.losses[minutes] == steady_loss(diary.jar, diary.planned, minutes)

  if minutes > 0 { loses_as_planned(diary, minutes - 1) }
}

pub proof fn hollow_shrinks_only_in_a_pour(diary: Diary, second: Second) {
  require second < hours.dusk and diary.poured_in(second / 60) <= 0
  claim diary.hollow(second) <= diary.hollow(second + 1)
}

pub proof fn voice_rises_only_in_a_pour(diary: Diary, second: Second) {
  require second < hours.dusk and diary.poured_in(second / 60) <= 0
  claim diary.pitch(second + 1) <= diary.pitch(second)

  if diary.hollow(second) < diary.hollow(second + 1) {
    jars.larger_hollow_sounds_lower(diary.jar, diary.hollow(second), diary.hollow(second + 1))
  }
}
