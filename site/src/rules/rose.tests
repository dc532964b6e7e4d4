test "at noon the window lies upside down in the middle of the floor" {
  patch = patch_at(F64(hours.noon))
  expect patch.pane_over(500.0, 250.0) == Pane.pearl
  expect patch.pane_over(500.0, 450.0) == Pane.lemon
  expect patch.pane_over(500.0, 50.0) == Pane.indigo
  expect patch.pane_over(730.0, 250.0) == Pane.ruby
  expect patch.pane_over(270.0, 250.0) == Pane.teal
  expect patch.pane_over(740.0, 250.0) is none
}

test "light through a petal is traced back to that petal" (second: hours.Second) {
  patch = patch_at(F64(second))
  for petal in 0..petal_count {
    for off_centre in [-14.0, 0.0, 14.0] {
      angle = (F64(petal) * 30.0 + off_centre).to_radians()
      (x, depth) = patch.landing(0.9 * angle.sin(), 0.9 * angle.cos())
      expect patch.pane_over(x, depth) == Pane.all[petal]
    }
  }
}

expect [0, 180, 360, 540, 689, 719].map(minute => brightness(minute)) == [60, 80, 100, 80, 30, 0]
