expect Jar.all.size == jar_count

test "four times the hollow sounds an octave lower" {
  expect Jar.pithos.pitch(1_000_000) == 240.0
  expect Jar.pithos.pitch(4_000_000) == 120.0
}

fn without_octaves(number: Int) -> Int {
  if number % 2 == 0 { without_octaves(number / 2) } else { number }
}

test "each chord has just the notes of the ratio that it's named by" {
  chord = each(Chord.all)
  terms = chord.ratio.split(':').list().filter_map(term => term.trim().to_int())
  named = Set.of(terms.map(term => without_octaves(240 * term / terms[0])))
  sung = Set.of(Jar.all.map(jar => without_octaves(part(jar, chord))))
  expect sung == named
}
