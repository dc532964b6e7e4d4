import ./room { Spot }

fn noon_pitches(day: Day) -> List<F64> { day.diaries.map(diary => diary.pitch(hours.noon)) }

const major: List<F64> = [120, 180, 240, 240, 300, 300, 360, 360, 480, 480, 600, 720]

test "the first day begins sour, is pure at noon and unravels by dusk" {
  day = Day(Room(), :major)
  expect noon_pitches(day) == major
  for index, diary in day.diaries {
    expect diary.pitch(0) > major[index] * 1.01
    expect diary.pitch(hours.dusk) < major[index] * 0.99
  }
}

test "a jar that's shaded all morning is filled for the hot air alone" {
  // It holds 8.5 litres, needs a hollow of 1,750 squared, and seeps 419 mg a minute.
  expect Day(Room(), :major).diary(:amphora).filling == 8_500_000 - 3_062_500 + 360 * 419
}

test "a jar that's moved into the sun is flat at noon, and the others stay true" {
  var day = Day(Room(), :major), room = Room()
  room.move(:amphora, Spot { x: 300, depth: 250 })
  day.change(3_600, room)
  var pitches = noon_pitches(day)
  expect pitches[3] < 230.0
  pitches[3] = 240.0
  expect pitches == major
}

data Meddling { second: Second, jar: Jar, spot: Spot, is_door_open: Bool }

test "meddling never alters the past, and tomorrow is pure again" (meddlings: [Meddling; 3]) {
  var day = Day(Room(), :major)
  for meddling in meddlings {
    var room = day.room(meddling.second)
    room.move(meddling.jar, meddling.spot)
    room.is_door_open = meddling.is_door_open
    before = day.diaries.map(diary => diary.water(meddling.second))
    day.change(meddling.second, room)
    expect day.diaries.map(diary => diary.water(meddling.second)) == before
  }

  expect noon_pitches(day.next(:major)) == major
}
