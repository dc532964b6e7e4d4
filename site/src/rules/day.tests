fn noon_pitches(day: Day) -> List<F64> { day.diaries.map(diary => diary.pitch(hours.noon)) }

const major: List<F64> = [120, 180, 240, 240, 300, 300, 360, 360, 480, 480, 600, 720]

test "the first day begins sour, is pure at noon and unravels by dusk" {
  day = Day(Room(), :major)
  expect noon_pitches(day) == major
  for index, diary in day.diaries {
    expect diary.pitch(0) > major[index] * 1.01
    expect diary.pitch(hours.dusk) < major[index] * 0.99
  }
}

test "a jar that's shaded all morning is filled for the hot air alone" {
  // It holds 8.5 litres, needs a hollow of 1,750 squared, and seeps 419 mg a minute.
  expect Day(Room(), :major).diary(:amphora).filling == 8_500_000 - 3_062_500 + 360 * 419
}

test "a jar that's moved into the sun is flat at noon, and the others stay true" {
  var day = Day(Room(), :major)
  expect day.move_jar(3_600, :amphora, Spot { x: 300, depth: 250 })
  var pitches = noon_pitches(day)
  expect pitches[3] < 230.0
  pitches[3] = 240.0
  expect pitches == major
}

data Meddling { second: Second, jar: Jar, spot: Spot, is_door_open: Bool }

fn meddle(edit day: Day, meddling: Meddling) {
  _ = day.move_jar(meddling.second, meddling.jar, meddling.spot)
  if day.room(meddling.second).is_door_open != meddling.is_door_open {
    day.toggle_door(meddling.second)
  }
}

test "meddling never alters the past, and tomorrow is pure again" (meddlings: [Meddling; 3]) {
  var day = Day(Room(), :major)
  for meddling in meddlings {
    before = day.diaries.map(diary => diary.water(meddling.second))
    meddle(edit day, meddling)
    expect day.diaries.map(diary => diary.water(meddling.second)) == before
  }

  expect noon_pitches(day.next(:major)) == major
}

const corner = Spot { x: 950, depth: 480 }

test "a jar slides round a spot that's taken later, even for a minute or only for the night" {
  var day = Day(Room(), :major)
  taken_at = each(3_660, hours.dusk)
  expect day.move_jar(taken_at, :olla, corner)
  if taken_at < hours.dusk {
    expect day.move_jar(taken_at + 60, :olla, Room().spot(:olla))
  }

  expect day.move_in_the_way(3_600, :kendi, corner) == LaterMove { jar: :olla, second: taken_at }
  expect day.move_jar(3_600, :kendi, corner)
  expect day.room(3_600).spot(:kendi) == Spot { x: 854, depth: 480 }
  expect day.room(taken_at).spot(:olla) == corner
}

test "a jar that's pushed against the wall stays, and keeps its later move" {
  var day = Day(Room(), :major)
  expect day.move_jar(0, :olla, corner) and day.move_jar(7_200, :olla, Room().spot(:olla))
  expect day.move_jar(7_200, :kendi, corner) and day.room(7_200).spot(:kendi) == corner
  before = copy day
  expect day.move_in_the_way(3_600, :olla, corner) is none
  expect not day.move_jar(3_600, :olla, corner) and day == before
}

test "a jar stays if everywhere near is taken at some later time" {
  var day = Day(Room(), :major)
  for index, (x, depth) in [(950, 480), (860, 480), (950, 390), (870, 430), (870, 380)] {
    expect day.move_jar(7_200 + 60 * index, :olla, Spot { x, depth })
  }

  before = copy day
  expect day.move_in_the_way(3_600, :kendi, corner) == LaterMove { jar: :olla, second: 7_200 }
  expect not day.move_jar(3_600, :kendi, corner) and day == before
}

const cup = 50_000

test "a pour waits for the next whole minute, and flows evenly through it" {
  var day = Day(Room(), :major)
  day.pour(3_541, :olla, cup)
  olla = day.diary(:olla)
  added = [3_599, 3_600, 3_615, 3_630, 3_660, hours.dusk].map(at => olla.supply(at) - olla.filling)
  expect added == [0, 0, 12_500, 25_000, cup, cup]
  for second in 3_500..3_700 {
    expect (olla.pitch(second + 1) > olla.pitch(second)) == (3_600 <= second < 3_660)
  }
}

test "pours in the same minute add into one, and vanish if they cancel" {
  var day = Day(Room(), :major)
  for water in [cup, cup, -5_000] { day.pour(600, :olla, water) }
  expect day.diary(:olla).poured_in(10) == 95_000 and not day.is_morning_undisturbed()
  day.pour(600, :olla, -95_000)
  expect day == Day(Room(), :major) and day.is_undisturbed()
}

test "a pour replaces only its own jar's later pours, and moves and the door leave it alone" {
  var day = Day(Room(), :major)
  for jar in [Jar.olla, :kendi] { day.pour(7_200, jar, cup) }
  expect day.move_jar(7_200, :olla, corner)
  day.pour(3_600, :olla, -5_000)
  expect day.move_jar(0, :kendi, Spot { x: 606, depth: 350 })
  day.toggle_door(0)
  expect [60, 120].map(minute => day.diary(:olla).poured_in(minute)) == [-5_000, 0]
  expect day.diary(:kendi).poured_in(120) == cup and day.room(7_200).spot(:olla) == corner
}

test "the supply can reach either limit, and a milligram more is refused and changes nothing" {
  var day = Day(Room(), :major)
  spare = day.diary(:qulla).filling - 3_207_900
  day.pour(7_200, :qulla, cup)
  before = copy day
  expect day.pour(0, :qulla, -spare - 1) fails Refusal.too_little
  expect day.pour(0, :qulla, 1_550_001 - spare) fails Refusal.too_much
  expect day == before
  day.pour(0, :qulla, -spare)
  day.pour(60, :qulla, 1_550_000)
  expect [60, 120].map(second => day.diary(:qulla).supply(second)) == [3_207_900, 4_757_900]
}

test "the last pour starts at 17:59, which disturbs the day but not its morning" {
  var day = Day(Room(), :major)
  expect day.pour(each(hours.dusk - 59, hours.dusk), :olla, cup) fails Refusal.too_late
  day.pour(hours.dusk - 60, :olla, cup)
  expect day.is_morning_undisturbed() and not day.is_undisturbed()
  expect day.next(:major) == Day(Room(), :major)
}

test "a rescue makes noon pure, whatever came before, and alters neither the past nor the sweat" (
  chord: Chord,
  meddlings: [Meddling; 2],
  pours: [(Second, Jar, i16); 4],
  minute: hours.Minute,
) {
  var day = Day(Room(), chord)
  for meddling in meddlings { meddle(edit day, meddling) }
  for (second, jar, water) in pours {
    day.pour(second, jar, Int(water) * 20) catch _ {}
  }

  before = copy day
  now = minute % 360 * 60
  if is_in_time_for_noon(now) { day.rescue(now) }
  expect noon_pitches(day) == noon_pitches(Day(Room(), chord))
  for index, diary in day.diaries {
    was = before.diaries[index]
    expect diary.water(now) == was.water(now) and diary.losses == was.losses
    expect (diary == was) == (was.pitch(hours.noon) == diary.pitch(hours.noon))
  }
}

test "a rescue mends a single milligram, and can't be made once 11:59 has begun" {
  var day = Day(Room(), :major)
  day.pour(0, :pithos, 1)
  expect noon_pitches(day) != major and not is_in_time_for_noon(hours.noon - 59)
  day.rescue(hours.noon - 60)
  expect noon_pitches(day) == major and day.diary(:pithos).poured_in(359) == -1
}

test "taking back a pour leaves the jar's others, and doesn't bring back one that it replaced" {
  var day = Day(Room(), :major)
  day.pour(9_000, :olla, cup)
  day.pour(0, :olla, 7)
  var without = copy day
  day.pour(3_600, :olla, -cup)
  for (second, jar) in [(3_600, Jar.kendi), (3_660, :olla), (hours.dusk - 60, :olla)] {
    day.pour(second, jar, 1_234)
    without.pour(second, jar, 1_234)
  }

  day.take_back(:olla, 60)
  expect day == without and day.diary(:olla).poured_in(150) == 0
}

// The Qulla was filled with 329,032 mg to spare.
test "a pour is taken back if the later ones just reach a limit, and not if they'd pass it" {
  (sign, room_left) = each((1, 329_032), (-1, 1_550_000 - 329_032))
  last = each(61, 719)
  var day = Day(Room(), :major)
  day.pour(0, :qulla, sign * cup)
  day.pour(3_600, :qulla, -sign * room_left)
  var beyond = copy day
  day.take_back(:qulla, 0)
  expect day.diary(:qulla).spares.last() == if sign == 1 { 0 } else { 1_550_000 }

  beyond.pour(last * 60, :qulla, -sign)
  before = copy beyond
  expect beyond.take_back(:qulla, 0) fails diary.DependentPour { minute: last }
  expect beyond == before
}

test "a pour isn't taken back if the supply would leave its limits for just a minute" {
  var day = Day(Room(), :major)
  for (second, water) in [(0, cup), (60, -350_000), (120, 350_000)] {
    day.pour(second, :qulla, water)
  }

  expect day.take_back(:qulla, 0) fails diary.DependentPour { minute: 1 }
}

test "once every pour is taken back, in any order that's allowed, it's as if there had been none" (
  meddlings: [Meddling; 2],
  pours: [(Second, Bool, i16); 5],
) {
  var day = Day(Room(), :major)
  for meddling in meddlings { meddle(edit day, meddling) }
  unpoured = copy day
  made = pours.map(pour => (pour.0, if pour.1 { Jar.olla } else { :kendi }, Int(pour.2) * 20))
  for (second, jar, water) in made.sorted_by(pour => pour.0) {
    day.pour(second, jar, water) catch _ {}
  }

  // Each round takes back each jar's last pour, at least.
  for _ in made {
    for (second, jar, _) in made {
      minute = Minute.of(first_open_minute(second)) else continue
      day.take_back(jar, minute) catch _ {}
    }
  }

  expect day == unpoured
}
