test "each petal is drawn on the floor just where the rules say that it shines" (
  second: hours.Second,
) {
  patch = rose.patch_at(F64(second))
  numbers = projection(patch).replace("matrix(", "").replace(")", "")
  [a, b, c, d, e, f] =
    numbers.words().list().filter_map(word => word.to_float()) else panic("no matrix")
  for petal in 0..petal_count {
    (x, y) = glazing.polar(0.97 * rose_radius, F64(petal) * 30.0 + 13.0)
    depth = (b * x + d * y + f - glazing.skirting) / squash
    expect patch.pane_over(a * x + c * y + e, depth) == Pane.all[petal]
  }
}
