// Compares the whole page with a plain model, over several days of meddling. The model shares only
// the jars' sizes, the rate of sweating and the way that a jar slides round its neighbours.
import random
import test_tabs { BrowserTab, css, wait }
import ./audio/speaker { Speaker }
import ./helpers {
  SilentSpeaker, go_to, hummed_pitches, listed_pours, open_piece, puffs, reload_and_show_noon, rows,
  show_noon,
}
import ./rules/room { Place, Room }
import ./rules/sweat
import ./panels/wording

with test_tabs, Speaker = SilentSpeaker {}

data Model {
  chord: Chord = :major,
  chosen: Chord = :major,
  planned: List<Place> = Jar.all.map(jar => Room().place(jar)),
  // Each has the minute that it counts from. For one jar, or the door, the last that was made wins.
  moves: List<(Int, Jar, Spot)> = [],
  swings: List<(Int, Bool)> = [],
  // Each press is kept apart, in milligrams, until an earlier one for its jar replaces it.
  presses: List<(Int, Jar, Int)> = [],
  minute: Int = 0,
  undone: (List<(Int, Jar, Spot)>, List<(Int, Bool)>, List<(Int, Jar, Int)>)? = none,
}

fn Model.place(self, jar: Jar, minute: Int) -> Place {
  var place = @planned[Int(jar)]
  for (from, moved, spot) in @moves {
    if from <= minute and moved == jar { place.spot = spot }
  }

  for (from, is_open) in @swings {
    if from <= minute { place.is_door_open = is_open }
  }

  place
}

fn Model.is_disturbed(self) -> Bool {
  for minute in 0..=720 {
    if Jar.all.map(jar => @place(jar, minute)) != @planned { return true }
  }

  not @listed().is_empty()
}

fn Model.is_clear(self, jar: Jar, spot: Spot, last_minute: Int) -> Bool {
  for minute in @minute..=last_minute {
    for other in Jar.all {
      taken = @place(other, minute).spot
      gap = max((taken.x - spot.x).abs(), (taken.depth - spot.depth).abs())
      if other != jar and gap < 92 { return false }
    }
  }

  true
}

fn Model.nudge(edit self, jar: Jar) {
  from = @place(jar, @minute).spot
  near = room.spots_around(Spot.nearest(from.x, from.depth + 24))

  // A jar that's against a wall or a neighbour stays, whatever happens later.
  if near.first_where(spot => @is_clear(jar, spot, @minute)) == from { return }
  to = near.first_where(spot => @is_clear(jar, spot, 720)) else return
  if to == from { return }
  @moves.push((@minute, jar, to))
  @undone = none
}

fn Model.lost(self, jar: Jar, minutes: Int) -> Int {
  var lost = 0
  for minute in 0..minutes { lost += sweat.in_minute(jar, @place(jar, minute), minute) }

  lost
}

fn Model.filling(self, jar: Jar) -> Int {
  noon_hollow = (jar.neck / jars.part(jar, @chord)).pow(2)
  jar.capacity - noon_hollow + Model { planned: @planned }.lost(jar, 360)
}

fn Model.added(self, jar: Jar, minutes: Int) -> Int {
  @presses.filter(press => press.0 < minutes and press.1 == jar).sum(press => press.2)
}

fn Model.pitch(self, jar: Jar, lost: Int, added: Int = 0) -> F64 {
  F64(jar.neck) / F64(jar.capacity - @filling(jar) - added + lost).sqrt()
}

fn Model.pure_water(self, jar: Jar) -> Int {
  jar.capacity - (jar.neck / jars.part(jar, @chord)).pow(2)
}

fn Model.pour(edit self, jar: Jar, water: Int) {
  now = @minute
  supply = @filling(jar) + @added(jar, now + 1) + water
  if now == 720 or not (0 <= supply - @pure_water(jar) <= 1_550_000) { return }
  @presses.retain(press => press.1 != jar or press.0 <= now)
  @presses.push((now, jar, water))
  @undone = none
}

// Returns false if the jar's supply would then be outside its limits at any time.
fn Model.take_back(edit self, minute: Int, jar: Jar) -> Bool {
  rest = Model { ..self, presses: @presses.filter(press => (press.0, press.1) != (minute, jar)) }
  spare = @filling(jar) - @pure_water(jar)
  for at in 0..=720 {
    if not (0 <= spare + rest.added(jar, at) <= 1_550_000) { return false }
  }

  self = Model { ..rest, undone: none }
  true
}

// How much more the jar holds at noon than it should, counting the pours of these first minutes.
fn Model.excess(self, jar: Jar, minutes: Int) -> Int {
  @filling(jar) + @added(jar, minutes) - @lost(jar, 360) - @pure_water(jar)
}

fn Model.listed(self) -> List<Text> {
  var lines = List<Text>()
  for minute in minutes_visited {
    for jar in Jar.all {
      (before, after) = (@added(jar, minute), @added(jar, minute + 1))
      if before == after { continue }
      filling = @filling(jar)
      amount = (filling + after) / 1000 - (filling + before) / 1000
      figure = if amount == 0 { "under 1" } else { wording.signed(amount) }
      lines.push("{hours.clock(minute * 60)}, {jar.title}, {figure} ml")
    }
  }

  lines
}

fn Model.next_day(self) -> Model {
  Model { chord: @chosen, chosen: @chosen, planned: Jar.all.map(jar => @place(jar, 720)) }
}

// With few times, a change often lands before, on or after an earlier one.
const minutes_visited = [0, 97, 359, 360, 500, 720]

type Deed =
  | door
  | nudge(Jar)
  | undo
  | choose(Chord)
  | begin
  | look
  | redo
  | reload
  | pour(Jar, Int)
  | rescue
  | take_back(minute: Int, jar: Jar)

fn perform(tab: BrowserTab, edit model: Model, deed: Deed) {
  match deed {
    :door => {
      tab.click("The door is open")
      model.swings.push((model.minute, not model.place(:olla, model.minute).is_door_open))
      model.undone = none
    }
    :nudge(jar) => {
      tab.press_in("{jar.title} jar", "down")
      model.nudge(jar)
    }
    :undo => {
      expect tab.is_enabled("Undo today's changes") == model.is_disturbed()
      if not model.is_disturbed() { return }
      tab.click("Undo today's changes")
      set_aside = (model.moves, model.swings, model.presses)
      model = Model { ..model, moves: [], swings: [], presses: [], undone: set_aside }
    }
    :redo => {
      (moves, swings, presses) = model.undone else return
      tab.click("Redo")
      model = Model { ..model, moves, swings, presses, undone: none }
    }
    :reload => {
      reload_and_show_noon(tab)
      model = Model { ..model, minute: 0, undone: none }
    }
    :choose(chord) => {
      tab.type("Tomorrow's chord", chord.name)
      model.chosen = chord
    }
    :begin => {
      tab.click(css("aside button", text: "Begin tomorrow"))
      tab.click("Pause")
      model = model.next_day()
    }
    :pour(jar, amount) => {
      helpers.pour(tab, jar.name, amount)
      for _ in 0..max(1, amount.abs() / 50) { model.pour(jar, amount.clamp(-50, 50) * 1000) }
    }
    :rescue => {
      missing = Jar.all.filter(jar => model.excess(jar, 360) != 0)
      is_too_late = not missing.is_empty() and model.minute > 359
      expect tab.is_visible("Too late to rescue noon") == is_too_late
      if is_too_late { return }
      expect tab.is_disabled("Rescue noon") == missing.is_empty()
      if not missing.is_empty() { tab.click("Rescue noon") }
      for jar in missing { model.pour(jar, -model.excess(jar, model.minute + 1)) }
    }
    :take_back(minute, jar) => {
      if model.added(jar, minute) == model.added(jar, minute + 1) { return }
      tab.click(helpers.take_back_button(jar.title, hours.clock(minute * 60)))
      is_refused = not model.take_back(minute, jar)
      expect tab.has_text(css("body"), "First take back the {jar.title}'s pour") == is_refused
    }
    :look => {}
  }
}

fn millilitres(milligrams: Int) -> Text { "{(milligrams / 1000).with_commas()} ml" }

fn compare(tab: BrowserTab, model: Model) {
  lines = rows(tab, ".lines").map(row => [row[0], row[1], row[3], row[4], row[6]])
  expect lines == Jar.all.map(jar => {
    (lost, added) = (model.lost(jar, model.minute), model.added(jar, model.minute))
    pitch = "{model.pitch(jar, lost, added: added).to_fixed(1)} Hz"
    left = millilitres(model.filling(jar) + added - lost / 1000 * 1000)
    ["{jar.title}", millilitres(model.filling(jar)), millilitres(lost), left, pitch]
  })

  // The list's first page has 25 rows.
  listed = model.listed()
  expect listed_pours(tab) == listed[..min(listed.size, 25)]

  next = model.next_day()
  refills = rows(tab, ".refills").map(row => [row[0], row[1], row[3]])
  expect refills == Jar.all
    .filter(jar => model.filling(jar) != next.filling(jar))
    .map(jar => ["{jar.title}", millilitres(model.filling(jar)), millilitres(next.filling(jar))])

  expect tab.is_enabled("Redo") == (model.undone is not none)
  tab.click("Hear noon")
  expect hummed_pitches()
    == Jar.all.map(jar => model.pitch(jar, model.lost(jar, 360), added: model.added(jar, 360)))
}

// A few long sessions reach later days, and cost far less than hundreds of generated ones.
test "the ledger, the forecast and tomorrow's fillings agree with a plain model" {
  set_time_limit(120s)
  tab = open_piece()
  show_noon(tab)
  var model = Model {}, chance = random.new(each(1, 2, 3, 4))
  for step in 0..25 {
    model.minute = minutes_visited[chance.below(minutes_visited.size)]
    go_to(tab, 6, model.minute)
    (jar, chord) = (Jar.all[chance.below(12)], Chord.all[chance.below(4)])
    deeds = [Deed.door, :door, :nudge(jar), :nudge(jar), :undo, :choose(chord), :begin, :look]
    perform(tab, edit model, deeds[chance.below(deeds.size)])
    if step % 3 == 2 { perform(tab, edit model, :redo) }
    if step % 8 == 7 { perform(tab, edit model, :reload) }
    compare(tab, model)
  }
}

// The Kendi is filled with 268 ml to spare, so it's soon ladled to its limit.
test "pours and rescues agree with the plain model, among all the other changes" {
  set_time_limit(120s)
  tab = open_piece()
  show_noon(tab)
  var model = Model {}, chance = random.new(each(1, 2, 3))
  for step in 0..20 {
    model.minute = minutes_visited[chance.below(minutes_visited.size)]
    go_to(tab, 6, model.minute)
    jar = [Jar.kendi, :olla][chance.below(2)]
    perform(tab, edit model, :pour(jar, [-200, -50, -5, 5, 50][chance.below(5)]))
    deeds = [Deed.rescue, :rescue, :rescue, :door, :nudge(jar), :undo, :reload, :look]
    perform(tab, edit model, deeds[chance.below(deeds.size)])
    if step % 3 == 2 { perform(tab, edit model, :redo) }
    if step == 12 {
      for deed in [Deed.choose(:seventh), :begin] { perform(tab, edit model, deed) }
    }

    compare(tab, model)
  }
}

// The Kendi has 268 ml to spare, so its ladling depends on the pour before it.
test "taking back pours agrees with the plain model, among all the other changes" {
  set_time_limit(120s)
  tab = open_piece()
  show_noon(tab)
  var model = Model {}, chance = random.new(each(1, 2, 3))
  for _ in 0..3 {
    for (minute, amount) in [(0, 100), (97, -300), (359, 5), (500, -50)] {
      model.minute = minute
      go_to(tab, 6, minute)
      perform(tab, edit model, :pour(:kendi, amount))
      deeds = [Deed.rescue, :nudge(:kendi), :nudge(:olla), :pour(:olla, 5), :look]
      perform(tab, edit model, deeds[chance.below(deeds.size)])
    }

    for _ in 0..4 {
      model.minute = minutes_visited[chance.below(minutes_visited.size)]
      go_to(tab, 6, model.minute)
      (minute, jar, _) = model.presses[chance.below(model.presses.size)]
      perform(tab, edit model, :take_back(minute, jar))
      compare(tab, model)
      if model.presses.is_empty() { break }
    }

    for deed in [Deed.undo, :redo, :reload] { perform(tab, edit model, deed) }
    compare(tab, model)
  }
}

test "after a rearrangement, each spoonful is heard once, at its pitch and from its jar's side" {
  tab = open_piece()
  var model = Model {}
  for deed in [Deed.door, :nudge(:ghara)] { perform(tab, edit model, deed) }
  go_to(tab, 17, 30)
  tab.click("Play")
  wait(12s)
  for jar in Jar.all {
    // No two jars share both their side and their range of pitch.
    pan = 0.15 + 0.0007 * F64(model.place(jar, 720).spot.x)
    (first, last) = (model.lost(jar, 690) / 5_000 + 1, model.lost(jar, 720) / 5_000)
    near = model.pitch(jar, first * 5_000)
    heard = puffs()
      .map(puff => puff.tone)
      .filter(tone => tone.pan.is_near(pan, 1e-9) and tone.pitch.is_near(near, 50.0))
    expect heard.size == last - first + 1 and heard.size > 1
    for index, tone in heard {
      // A note waits for the whole second, by when up to 70 mg more has gone.
      lost = (first + index) * 5_000
      expect model.pitch(jar, lost + 70) <= tone.pitch <= model.pitch(jar, lost)
    }
  }
}
