import ./hours { Second }
import ./jars { Jar }
import ./room { Spot }

fn reloaded(day: Day) -> Day? { parse(write(1, day, :major))?.today() }

test "a day comes back whole, however it was meddled with" (
  chord: Chord,
  moves: [(Second, Jar, Spot); 3],
  swing: Second,
  pours: [(Second, Jar, i16); 4],
) {
  var day = Day(Room(), chord)
  for (second, jar, spot) in moves { _ = day.move_jar(second, jar, spot) }
  day.toggle_door(swing)
  for (second, jar, water) in pours {
    day.pour(second, jar, Int(water) * 7) catch _ {}
  }

  expect reloaded(day) == day
}

test "two jars that trade places within a minute come back, at dawn or at dusk" {
  var day = Day(Room(), :major)
  second = each(0, hours.dusk)
  expect day.move_jar(second, :olla, Spot { x: 950, depth: 480 })
  expect day.move_jar(second, :kendi, Room().spot(:olla))
  expect day.move_jar(second, :olla, Room().spot(:kendi))
  expect reloaded(day) == day and rebuilding.rearrangements_of(day).size == 1
}

fn sample() -> Text {
  var day = Day(Room(), :major)
  expect day.move_jar(3_600, :olla, Spot { x: 901, depth: 443 })
  day.pour(7_200, :qulla, 50_000)
  write(3, day, :minor)
}

test "text that's cut off anywhere isn't read" {
  text = sample()
  expect parse(text)?.day_number == 3 and parse(text)?.next_chord == :minor
  for size in 0..text.size { expect parse(text.first_bytes(size)) is none }
}

test "text that breaks a rule of the room isn't read" {
  (sound, broken) = each(
    // One jar is on another, or too near it, at dawn or after a change.
    (`"x":405,"depth":285`, `"x":630,"depth":350`),
    (`"x":901,"depth":443`, `"x":630,"depth":350`),
    (`"x":901,"depth":443`, `"x":901,"depth":341`),
    (`"x":901`, `"x":951`),
    (`{"x":901,"depth":443},`, ""),
    (`[[60,`, `[[721,`),
    (`[[60,`, `[[-1,`),
    (`"day_number":3`, `"day_number":0`),
    (`"minor"`, `"ninth"`),
  )

  expect parse(sample().replace(sound, broken)) is none
}

// The Qulla was filled with 329,032 mg to spare.
test "a pour is read only if it's within the day, and keeps the supply within its limits" {
  (pour, is_read) = each(
    ("[120,0]", true),
    ("[719,1550000]", true),
    ("[120,-1]", false),
    ("[120,1550001]", false),
    ("[720,379032]", false),
    ("[-1,379032]", false),
  )

  expect sample().contains(`["qulla",[[120,379032]]]`)
  expect (parse(sample().replace("[120,379032]", pour)) is not none) == is_read
}
