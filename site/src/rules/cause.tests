import ./jars { Jar }
import ./room { Place }
import ./rose { Pane }

const shade = Place { spot: Spot { x: 840, depth: 50 }, is_door_open: false }
const noon_sun = Place { spot: Spot { x: 500, depth: 250 }, is_door_open: false }

fn first_after(diary: Diary, second: Second) -> Cause {
  of(diary, notes.between(diary, second, hours.dusk)[0])
}

fn put(edit diary: Diary, from: hours.Minute, place: Place) {
  var places = copy diary.places
  places[from..].fill(place)
  diary.change(places)
}

test "a shaded note is all the hot air's doing" {
  cause = first_after(Diary(:olla, :major, shade), 800)
  expect (cause.began, cause.note.second) == (756, 1_512)
  expect cause.shares == [Share { source: :hot_air, percent: 100 }]
}

test "a note in the heart of the light is 3,000 parts pearl to 397 parts air" {
  expect first_after(Diary(:olla, :major, noon_sun), hours.noon).shares
    == [Share { source: :sun(:pearl), percent: 88 }, Share { source: :hot_air, percent: 12 }]
}

test "a note remembers the sun that its jar has since been taken out of" {
  var olla = Diary(:olla, :major, shade)

  // By minute 353 it has lost 141 mg of a spoonful, and a minute of sun takes 3,397 more.
  put(edit olla, 353, noon_sun)
  put(edit olla, 354, shade)
  cause = first_after(olla, 353 * 60)
  expect cause.shares[0] == Share { source: :sun(:pearl), percent: 60 }
  expect cause.spot(olla) == noon_sun.spot
}

// Follows the spoonful a milligram at a time.
fn slow_percent(diary: Diary, number: Int, source: Source) -> F64 {
  var total = 0.0
  for milligram in (number - 1) * 5_000..number * 5_000 {
    minute = diary.losses.partition_point(lost => lost <= milligram) - 1
    draws = sweat.draws(diary.jar, diary.places[minute], minute)
    own = draws.filter(draw => draw.source == source).sum(draw => draw.water)
    total += F64(own) / F64(draws.sum(draw => draw.water))
  }

  total / 50.0
}

test "every note has a cause, and its shares match a slow count" (
  first: Place,
  second: Place,
  from: hours.Minute,
) {
  var olla = Diary(:olla, :major, first)
  put(edit olla, from, second)
  for note in notes.between(olla, 0, hours.dusk) {
    cause = of(olla, note)
    expect olla.places[max(cause.began - 1, 0) / 60..=note.minute()].any(
      place => place.spot == cause.spot(olla)
    )
    if not (cause.began <= from * 60 < note.second) { continue }
    for share in cause.shares {
      expect F64(share.percent).is_near(slow_percent(olla, note.number, share.source), 1.0)
    }
  }
}

test "no source is left out of any jar's note" (jar: Jar, place: Place, pick: u16) {
  diary = Diary(jar, :major, place)
  sounded = notes.between(diary, 0, hours.dusk)
  cause = of(diary, sounded[Int(pick) % sounded.size])
  expect cause.shares.all(share => share.percent > 0)
  for source in Pane.all.map(pane => Source.sun(pane)) + [Source.hot_air, :draught] {
    percent = cause.shares.filter(share => share.source == source).sum(share => share.percent)
    expect F64(percent).is_near(slow_percent(diary, cause.note.number, source), 1.0)
  }
}

// The teal pane draws 1,224 of each minute's 1,800 mg.
test "a share that's exactly 68% isn't rounded to 69" {
  botijo = Diary(:botijo, :major, Place { spot: Spot { x: 92, depth: 247 }, is_door_open: true })
  expect first_after(botijo, 200).shares[0] == Share { source: :sun(:teal), percent: 68 }
}

// The lime pane drew 31.7% of it, the draught 30.8%, the lemon pane 20.2% and the air 17.3%.
test "a note that a pane drew most of isn't put down to the draught" {
  ghara = Diary(:ghara, :major, Place { spot: Spot { x: 775, depth: 330 }, is_door_open: true })
  cause = first_after(ghara, 41_128)
  expect cause.chief_source() == :sun(:lime)
  expect cause.shares.map(share => share.percent) == [32, 31, 20, 17]
}

test "all day, shares are in their true order, and as near as any that add up" (
  jar: Jar,
  place: Place,
) {
  diary = Diary(jar, :major, place)
  for note in notes.between(diary, 0, hours.dusk) {
    cause = of(diary, note)
    weights = weigh_sources(diary, note, cause.began)
    listed = cause.shares.map(share => weights.filter(entry => entry.0 == share.source)[0].1)
    expect listed == weights.map(entry => entry.1).sorted().reversed()[..listed.size]

    // If two errors were further apart than a hundredth, moving one across would be nearer.
    whole = weights.sum(entry => entry.1)
    errors = weights.map(((source, weight)) => {
      percent = cause.shares.filter(share => share.source == source).sum(share => share.percent)
      percent * whole - 100 * weight
    })

    expect errors.all(high => errors.all(low => high - low <= whole))
  }
}
