import ./room { Room }

// The Ghara's hollow goes from 1,750 squared to 1,500 squared, and the Qulla's from 1,610 to 1,380.
test "a seventh needs fresh fillings for just the two jars that sing it" {
  today = Day(Room(), :major)
  expect between(today, today.next(:major)).is_empty()
  [ghara, qulla] = between(today, today.next(:seventh)) else panic("it isn't two jars")
  expect ghara.jar == :ghara and ghara.change is 812..=813
  expect qulla == Refill { jar: :qulla, today: 3_536, change: 688, tomorrow: 4_224 }
}
