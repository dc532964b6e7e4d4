import ./room { Place, Spot }

fn olla_at(spot: Spot) -> Diary { Diary(:olla, :major, Place { spot, is_door_open: false }) }

test "a shaded jar murmurs, at 397 mg a minute" {
  olla = olla_at(Spot { x: 900, depth: 100 })
  expect between(olla, 0, 2_267).map(note => note.second) == [756, 1_512]
  expect between(olla, 1_512, 2_268) == [Note { jar: :olla, number: 3, second: 2_268 }]
}

test "a sunlit jar chatters" {
  olla = olla_at(Spot { x: 500, depth: 250 })
  expect between(olla, hours.noon - 900, hours.noon + 900).size is 20..=21
}

test "there's no note before the first or after the last" {
  olla = olla_at(Spot { x: 500, depth: 250 })
  last = count(olla, hours.dusk)
  expect numbered(olla, 0) is none and numbered(olla, last + 1) is none
  expect numbered(olla, 1) is not none and numbered(olla, last) is not none
}

test "the notes are those heard by someone who watches every second" (spot: Spot, step: u8) {
  olla = olla_at(spot)
  var watched = List<Int>()
  for second in 0..=3_600 {
    if olla.filling - olla.water(second) >= (watched.size + 1) * 5_000 { watched.push(second) }
  }

  frame = Int(step) + 1
  var heard = List<Int>()
  for from in 0..3_600 by frame {
    for note in between(olla, from, min(from + frame, 3_600)) { heard.push(note.second) }
  }

  expect heard == watched
}

test "the latest note is the last that was heard, however soon the next is due" (
  seconds: [Second; 8],
) {
  day = Day(room.Room(), :major)
  for second in seconds {
    heard = of_all_jars(day, max(0, second - 1_800), second).map(note => note.second)

    // Before any is heard, it's the Matka's first.
    expect latest(day, Jar.all, second)?.second == (heard.max() else 133)
  }
}
