import ./jars { Chord }
import ./room { Room }

fn voice(pitch: F64, part: Int) -> Voice { Voice { jar: :olla, pitch, part } }

expect voice(480.0, 240).cents() == 1200.0
expect voice(237.0, 240).cents().is_near(-21.78, 0.01)

test "twins and octaves wobble" {
  expect wobble([voice(243.0, 240), voice(241.0, 240)]) == 2.0
  expect wobble([voice(243.0, 240), voice(124.0, 120), voice(390.0, 300)]) == 5.0
}

test "in any chord, one stray jar is enough to wobble" {
  var noon = voices(Day(Room(), each(Chord.all)), hours.noon)
  expect is_pure(noon) and wobble(noon) == 0.0
  noon[each(0..jars.jar_count)].pitch += 1.0
  expect not is_pure(noon) and wobble(noon) >= 1.0
}

test "through the last hour of the first morning, the wobble only slows" {
  day = Day(Room(), :major)
  for minute in 300..360 {
    expect wobble(voices(day, minute * 60 + 60)) < wobble(voices(day, minute * 60))
  }
}
