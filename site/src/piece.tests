// Compares the whole page with a plain model, over several days of meddling. The model shares only
// the jars' sizes, the rate of sweating and the way that a jar slides round its neighbours.
import random
import test_tabs { BrowserTab, css, wait }
import ./helpers { SilentSpeaker, go_to, hummed_pitches, open_piece, puffs }
import ./rules/sweat

with test_tabs, Speaker = SilentSpeaker {}

data Model {
  chord: Chord = :major,
  chosen: Chord = :major,
  planned: Room = Room(),
  // Each has the minute that it counts from, and the latest that's been made wins.
  changes: List<(Int, Room)> = [],
  minute: Int = 0,
}

fn Model.room(self, minute: Int) -> Room {
  @changes.last_where(change => change.0 <= minute).map(change => change.1) else @planned
}

fn Model.lost(self, jar: Jar, minutes: Int) -> Int {
  var lost = 0
  for minute in 0..minutes {
    lost += sweat.in_minute(jar, @room(minute).place(jar), minute)
  }

  lost
}

fn Model.filling(self, jar: Jar) -> Int {
  noon_hollow = (jar.neck / jars.part(jar, @chord)).pow(2)
  jar.capacity - noon_hollow + Model { planned: @planned }.lost(jar, 360)
}

fn Model.pitch(self, jar: Jar, lost: Int) -> F64 {
  F64(jar.neck) / F64(jar.capacity - @filling(jar) + lost).sqrt()
}

fn Model.next_day(self) -> Model {
  Model { chord: @chosen, chosen: @chosen, planned: @room(720) }
}

// With few times, a change often lands before, on or after an earlier one.
const minutes_visited = [0, 97, 359, 360, 500, 720]

type Deed = door | nudge(Jar) | undo | choose(Chord) | begin | look

fn perform(tab: BrowserTab, edit model: Model, deed: Deed) {
  var changed = model.room(model.minute)
  match deed {
    :door => {
      tab.click("The door is open")
      changed.is_door_open = not changed.is_door_open
      model.changes.push((model.minute, changed))
    }
    :nudge(jar) => {
      tab.press_in("{jar.title} jar", "down")
      from = changed.spot(jar)
      changed.move(jar, Spot.nearest(from.x, from.depth + 24))
      if changed != model.room(model.minute) { model.changes.push((model.minute, changed)) }
    }
    :undo => {
      is_disturbed =
        List.filled_by(721, minute => model.room(minute)).any(it => it != model.planned)
      expect tab.is_enabled("Undo today's changes") == is_disturbed
      if is_disturbed { tab.click("Undo today's changes") }
      model.changes = []
    }
    :choose(chord) => {
      tab.type("Tomorrow's chord", chord.name)
      model.chosen = chord
    }
    :begin => {
      tab.click("Begin tomorrow")
      tab.click("Pause")
      model = model.next_day()
    }
    :look => {}
  }
}

fn millilitres(milligrams: Int) -> Text { "{(milligrams / 1000).with_commas()} ml" }

fn compare(tab: BrowserTab, model: Model) {
  lines = tab.texts(css(".lines td")).chunks(8).map(row => [row[0], row[1], row[2], row[5]])
  expect lines == Jar.all.map(jar => {
    lost = model.lost(jar, model.minute)
    pitch = "{model.pitch(jar, lost).to_fixed(1)} Hz"
    ["{jar.title}", millilitres(model.filling(jar)), millilitres(lost), pitch]
  })

  next = model.next_day()
  refills = tab.texts(css(".refills td")).chunks(4).map(row => [row[0], row[1], row[3]])
  expect refills == Jar.all
    .filter(jar => model.filling(jar) != next.filling(jar))
    .map(jar => ["{jar.title}", millilitres(model.filling(jar)), millilitres(next.filling(jar))])

  tab.click("Hear noon")
  expect hummed_pitches() == Jar.all.map(jar => model.pitch(jar, model.lost(jar, 360)))
}

// A few long sessions reach later days, and cost far less than hundreds of generated ones.
test "the ledger, the forecast and tomorrow's fillings agree with a plain model" {
  set_time_limit(120s)
  tab = open_piece()
  tab.click("Noon and tomorrow")
  var model = Model {}, chance = random.new(each(1, 2, 3, 4))
  for _ in 0..25 {
    model.minute = minutes_visited[chance.below(minutes_visited.size)]
    go_to(tab, 6, model.minute)
    (jar, chord) = (Jar.all[chance.below(12)], Chord.all[chance.below(4)])
    deeds = [Deed.door, :door, :nudge(jar), :nudge(jar), :undo, :choose(chord), :begin, :look]
    perform(tab, edit model, deeds[chance.below(deeds.size)])
    compare(tab, model)
  }
}

test "after a disturbance, each spoonful is heard once, at its pitch and from its jar's side" {
  tab = open_piece()
  var model = Model {}
  for deed in [Deed.door, :nudge(:ghara)] { perform(tab, edit model, deed) }
  go_to(tab, 17, 30)
  tab.click("Play")
  wait(12s)
  for jar in Jar.all {
    // No two jars share both their side and their range of pitch.
    pan = 0.15 + 0.0007 * F64(model.room(720).spot(jar).x)
    (first, last) = (model.lost(jar, 690) / 5_000 + 1, model.lost(jar, 720) / 5_000)
    near = model.pitch(jar, first * 5_000)
    heard = puffs()
      .map(puff => puff.tone)
      .filter(tone => tone.pan.is_near(pan, 1e-9) and tone.pitch.is_near(near, 50.0))
    expect heard.size == last - first + 1 and heard.size > 1
    for index, tone in heard {
      // A note waits for the whole second, by when up to 70 mg more has gone.
      lost = (first + index) * 5_000
      expect model.pitch(jar, lost + 70) <= tone.pitch <= model.pitch(jar, lost)
    }
  }
}
