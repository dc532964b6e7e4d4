// The twelve jars, the law that gives each its pitch, and the chords that they can be filled for.
//
// Water is counted in whole milligrams, so that no sum of it is ever rounded. A volume is given as
// the milligrams of water that would fill it.
import json { Json }

pub const jar_count = 12
pub const gram = 1000

// `neck` stands for the width and length of the neck, as the pitch law needs them. `seepage` is
// what the room's hot air draws through the clay in a minute.
pub table Jar | title: Str | capacity: Int | neck: Int | seepage: Int {
  pithos      | "Pithos"   | 11_000_000    | 240_000   | 480
  zeer        | "Zeer"     | 10_000_000    | 342_000   | 457
  tinaja      | "Tinaja"   | 9_000_000     | 432_000   | 331
  amphora     | "Amphora"  | 8_500_000     | 420_000   | 419
  matka       | "Matka"    | 8_000_000     | 496_800   | 443
  hydria      | "Hydria"   | 8_000_000     | 518_400   | 307
  olla        | "Olla"     | 7_000_000     | 576_000   | 397
  ghara       | "Ghara"    | 7_500_000     | 630_000   | 283
  botijo      | "Botijo"   | 6_500_000     | 744_000   | 373
  kendi       | "Kendi"    | 6_000_000     | 720_000   | 263
  surahi      | "Surahi"   | 6_000_000     | 907_200   | 353
  qulla       | "Qulla"    | 5_800_000     | 1_159_200 | 241
}

pub Jar is Json

pub table Chord | title: Str  | ratio: Str {
  major         | "Major"     | "4 : 5 : 6"
  minor         | "Minor"     | "10 : 12 : 15"
  seventh       | "Seventh"   | "4 : 5 : 6 : 7"
  suspended     | "Suspended" | "8 : 9 : 12"
}

pub Chord is Json

// The jar's part in a chord, in hertz. Every part has a twin or an octave to beat against.
pub table part(jar: Jar, chord: Chord) -> Int {
  :pithos             | _          => 120
  :zeer               | _          => 180
  :tinaja or :amphora | _          => 240
  :matka or :hydria   | :suspended => 270
  :matka or :hydria   | :minor     => 288
  :matka or :hydria   | _          => 300
  :ghara              | :seventh   => 420
  :olla or :ghara     | _          => 360
  :botijo or :kendi   | _          => 480
  :surahi             | :suspended => 540
  :surahi             | :minor     => 576
  :surahi             | _          => 600
  :qulla              | :seventh   => 840
  :qulla              | _          => 720
}

// A jar is a Helmholtz resonator, so its pitch falls with the square root of the air inside it.
pub fn Jar.pitch(self, hollow: Int) -> F64 { F64(@neck) / F64(hollow).sqrt() }

// The hollow at which the jar sings its part exactly.
pub fn Jar.tuned_hollow(self, chord: Chord) -> Int {
  root = @neck / part(self, chord)
  root * root
}

// The water that the jar holds at a pure noon.
pub fn Jar.tuned_water(self, chord: Chord) -> Int { @capacity - @tuned_hollow(chord) }

pub proof fn tuned_hollow_sings_the_part(jar: Jar, chord: Chord) {
  claim jar.pitch(jar.tuned_hollow(chord)) == F64(part(jar, chord))
}

// These are the hollows of the fullest supply before any sweat, and the least after a day's most.
// They're spelled out, so that a wider `diary.most_spare` has to be proved audible afresh.
pub proof fn stays_within_hearing(jar: Jar, chord: Chord, hollow: Int) {
  require -1_550_000 <= hollow - jar.tuned_hollow(chord) <= 3_024_000
  claim 80.0 < jar.pitch(hollow) < 2_000.0

  // The Pithos has the lowest voice, and the Qulla the highest.
  prove 354_400 <= hollow <= 7_024_000
}

pub proof fn larger_hollow_sounds_lower(jar: Jar, small: Int, large: Int) {
  require 0 < small < large <= jar.capacity
  claim jar.pitch(large) < jar.pitch(small)

  // A single milligram is still far more than rounding could hide.
  prove F64(small).sqrt() + 0.0001 < F64(large).sqrt()
}
