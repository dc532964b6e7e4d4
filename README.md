# Jars Tuned by Noon

Twelve wet clay jars sweat under a rose window. Each sounds a note for every spoonful that it
loses, and its voice sinks as it empties. They were filled so that at noon they meet in one pure
chord. The page makes all of its own sound. It's written in Stet, whose pages are experimental, and
has been tried only in Chromium.

    stet run --watch      # serves it at http://127.0.0.1:8080
    stet prove            # proves the claims
    stet test             # runs the tests, some of them in Chromium
    stet test --scripts   # also hears and drives the built page, with `chromium` or CHROME_PATH
    stet release          # writes site/dist, which has to be served by https to make sound

## How to use it

- **Play.** The morning takes 141 seconds. It slows to a rest on noon, and the afternoon unravels.
  The slider goes to any minute.
- **Touch a note** as it rises, or a bead in the score, to trace it back through its spoonful and
  its warmth to its pane. Touching a jar, or pressing Enter on it, traces its latest note.
- **Drag a jar** (or use the arrow keys), **or open the door.** The page shows what noon will now
  be, lets you hear it, and works out tomorrow's fillings, for any of four chords.
- **Tune a jar with water.** Touch it, press Enter on it or pick it from the list under the picture,
  and then pour or ladle while you watch its needle. "Rescue noon" does that exactly, for every jar.
  "Take back" strikes one line from "Today's pours".
- **Come back later,** and the room is as you left it. "Start afresh" goes back to Day 1.

## The owner's rules

**Changes**

- A change counts from the next whole minute. Moving a jar replaces only that jar's later moves, and
  opening or shutting the door only the door's later changes. All else happens at its own minute.
- A jar is set down only where it clears every other jar for the rest of the day. Otherwise it
  slides round, or stays. If a later move is what's in the way, the page names that jar and its time.
- Redo takes back "Undo today's changes", until the room is next changed, another day begins, or the
  page is reloaded.

**Presses,** by mouse and by finger alike

- A press goes to the note, jar or door that's seen on top at that point. Only where there's none of
  these may a near miss trace a note, and only a note that can be seen.
- A note can be seen while it's at least 15% opaque, which is for all but the last 39 seconds of its
  13 minutes in the air. After that, a press goes through it.
- A swipe scrolls from anywhere in the picture but a jar, at any size, and changes nothing. One finger
  that starts on a jar carries it, in any direction, without scrolling.
- A second finger that lands before the jar has moved makes a pinch, which changes nothing. One that
  lands later sets the jar down where it is, and makes a pinch from there.
- Tracing a note, scrolling and zooming never change the day or what's kept, and never end Redo.
- A double click or double tap on either "Begin tomorrow" counts once, and so does a held Enter or
  Space on those buttons or the door. Two quick clicks on a cup pour two cups, and a held arrow goes
  on moving a jar.

**Pours,** which means ladling too

- A pour is a spoonful (5 ml) or a cup (50 ml). It starts at the next whole minute, and flows evenly
  through it. None can start at 18:00.
- A jar's pours in the same minute add into one, and vanish if they cancel. A pour replaces only that
  jar's later pours, and the page says when it has. Moves and the door never alter a pour, nor a pour
  them.
- A jar's supply is its dawn filling, plus what's been poured in, less what's been ladled. It stays
  between the water that the jar holds at a pure noon and 1,550 ml more, both included. A pour that
  would break this is refused whole, says why, and changes nothing.
- Only sweat makes notes and cools the room. A pour alters no note's time, number or shares, no
  temperature, no drone, and none of tomorrow's fillings. A jar's pitch follows its water, and rises
  only while some is poured in.
- A pour is one of today's changes, for Undo, Redo and what's kept. Tomorrow starts with none.
- "Rescue noon" gives each jar that would miss noon the exact pour that lands it on its part, under
  these same rules, and leaves the others alone. It's offered whenever noon wouldn't be pure and a
  pour can still start by 11:59. After that, the page says that it's too late. The amounts stay
  fixed, so a further change can sour noon again.

**Taking back a pour**

- Each line of "Today's pours" has a "Take back" button, which a screen reader names by its jar and
  time. It takes that pour out of the day, whether it was poured, ladled or part of a rescue. The
  jar's other pours keep their times and their water, and one that it had replaced doesn't come back.
- It alters no other pour, no move, no change of the door, and nothing before that pour's minute. Once
  every pour has been taken back, the day is just as if there had been none.
- It works wherever the clock is. It doesn't move the clock, pause the piece, choose another jar or
  end a trace. All that's heard and shown follows at once, and the day is kept that way.
- If a later pour would then break the supply's limit, it's refused, names the first such pour, and
  changes nothing. A jar's last pour can always be taken back, so working backward clears the way.
- The focus goes to the next line's button, or to the last one's if there's no next, or to "Hear noon"
  if the list empties. If a page of the list empties, the page before it shows.

**What's kept**

- The browser keeps the day's number, the room and chord that today was filled for, today's changes,
  and tomorrow's chord. The page reopens on that day, paused at 6:00, with the same notes, noon and
  fresh fillings.
- "Start afresh" asks first, and then goes back to Day 1 as it first was.
- If what's kept can't be read, or breaks a rule of the room or the supply's limit, the page opens on
  Day 1 and says so. A day that was kept before there were pours still opens. If the browser refuses
  to keep anything, the piece still works, and says so.
- Two tabs don't disturb each other's day. The one that was changed last is kept, whole.

**The drone** is full at 36 °C, and falls evenly to silence at 30 °C, or at the noon temperature of
the undisturbed day that the jars were filled for, if that's warmer. A disturbance doesn't move that
mark. So it's gone at every undisturbed noon.

**What's shown**

- A difference that's too small to show is said in words, and such a noon isn't called pure. A
  filling's change or a pour is "under 1 ml", a needle reads "<1", the jars miss by "less than a
  cent" if every stray needle does, and the wobble is "less than 0.1", in the forecast and the gauge.
  The page says what a cent is.
- A note's colour and ray go to its largest single source, even if two panes together weigh more.
  Its shares are the nearest hundredths that add up.
- On a narrow screen, a line under the picture gives the traced note's jar and chief source, and
  another noon's verdict. Each leads to the rest. Nothing shifts under a finger that carries a jar.
- At dusk, Play reads "Replay today", and has "Begin tomorrow" next to it.
- The ledger counts up to the start of the minute on the clock, and says so. In each row and in the
  sum, filled + added − sweated = left, and "Added" is negative for ladling.
- A pour's amount, and "Added", are the supply after less the supply before, each rounded down to
  millilitres.
- A pour is seen at its jar, with that jar's noon needle, on a phone too. Today's pours are listed by
  time, and then in the ledger's order. Each is marked on the score, where the thread steps at that
  minute. The chosen jar's thread is highlighted and named.
- A note's trace tells of any water that was poured or ladled during its spoonful, with the amount,
  and never says that a voice was lowered when it rose. The forecast doesn't blame sweat for a miss
  that a pour caused.

## What's proved and what's tested

These rules are proved for every arrangement of the room and every chord.

**Where the proofs stop.** They cover the amounts that the page works out, and not what it draws,
says or sounds. So for every rule below, two things are only tested: that each control does what it
says, to the right jar, line or note, and that the page shows the right day and time. The proofs about
the page's own state rest on Stet's experimental model of a page.

**Noon and tomorrow**

- If the morning is undisturbed, every jar's pitch at noon is exactly its part in the chord. That
  those parts have the ratios that the chord is named by is only tested.
- After a rescue that starts by 11:59, every jar's pitch at noon is exactly its part, whatever was
  done before. A jar that would have reached its part anyway is left alone. When a rescue is offered
  is only tested.
- A jar's miss is blamed on sweat alone exactly when its morning's pours add up to nothing. It's
  blamed on pours alone exactly when sweat didn't push the jar in the direction of that miss.
- Tomorrow starts undisturbed. It's filled for the chosen chord, and for the room as it's left
  tonight, wherever the slider is.
- The list of fresh fillings has each jar whose filling differs tomorrow, once, and no other. Its
  figures are the two days' real fillings, rounded down to millilitres, and their difference.

**Moves and the door**

- A move, the door, a pour or a rescue never alters the room or the water up to that second.
- Moving a jar never alters the door, another jar's spot or a pour. The door never alters a jar's
  spot or a pour. Either change holds for the rest of the day, and if a jar can't be moved, the day
  is unchanged. That a jar goes where it's put is only tested.
- Any two jars are always far enough apart for their bellies to clear.
- A jar that's named as being in the way is another one, and does move at the time that's given.
  That it's the right one, and is named whenever it should be, is only tested.

**Pours**

- A jar's supply is always within its limits. A pour is refused exactly when it would break them or
  is too late to start, and then the day is unchanged.
- Any other pour has changed its jar's supply by just its amount when its minute ends. The supply
  then stays there, and no other jar is touched. That it flows evenly is only tested.
- A pour, a rescue or taking a pour back alters no jar's spot or sweat, nor the door. So it alters no
  note's time or number, no temperature, no drone, and none of tomorrow's fillings. That it alters no
  note's shares is only tested.
- Taking back a pour removes it, keeps every other pour's time and water, and alters nothing before
  its minute. It doesn't move the clock, pause the piece, choose another jar or end a trace.
- Taking back a pour is refused exactly when the supply would leave its limits, and then the day is
  unchanged. The refusal names a later pour of that jar's that would break a limit. A jar's last pour
  can always be taken back.
- Once no pour is listed, the day is exactly what its moves and its door make by themselves.
- The list of pours has each one once, in order, with its amount. A trace's list has just that jar's
  pours that flow in the time that it asks about.

**Undo, and what's kept**

- Undo goes back to the undisturbed day that the jars were filled for, and sets the changed day
  aside, whole. Redo brings back what's set aside.
- A pour, a rescue, taking a pour back or beginning tomorrow ends Redo. That a move, the door or
  "Start afresh" ends it, and that playing or choosing a chord doesn't, are only tested.
- The text that's written for a day reads back as exactly that day, with its number and tomorrow's
  chord. So it has the same pours, notes, noon and fresh fillings. That the page writes it at each
  change, and reads it as it opens, is only tested.
- Tracing a note doesn't itself write to what's kept. That tracing, scrolling and zooming leave the
  day and Redo alone is only tested.
- The page only starts afresh after a yes.

**Water, sound and warmth**

- Whatever is done, no jar overflows or runs dry, and no voice leaves the range from 80 to 2,000 Hz.
  A hollow never shrinks and a voice never rises, except while water is poured into that jar.
- A jar's pitch follows from the water that's in it. Its hum, its notes, the ledger and the forecast
  all take that pitch.
- Each jar has one note for each 5 ml that it loses, in the second that it finishes losing it.
- A note's shares add up to its whole spoonful. Each source that's named drew water from that jar in
  the minutes since its previous note, and the draught draws only when the door is open. The source
  that weighs most comes first, and rounding moves a share by less than a hundredth of the spoonful.
  Weighing the sources is only tested.
- The ledger has a row for each of the twelve jars. In each, filled + added − sweated = left, the
  water and the hollow make the whole jar, and the notes and the warmth follow from what's sweated.
  What's left is within 1 ml of the water that sets the pitch. The totals are the sums of the rows,
  and the room's cooling comes from the total that's sweated.
- The drone is full from 36 °C up, falls with each tenth of a degree, and is silent exactly when the
  room is at its mark or below. The mark is the undisturbed noon's temperature, or 30 °C if that's
  warmer, whatever is done that day. So an undisturbed morning has no drone at noon. That it falls
  evenly is only tested.
- A frame of play never skips noon, runs backward or goes past dusk, however slow it is. In the
  morning, any frame of a millisecond to a second brings noon nearer. That the frames keep coming is
  only tested.

**Panics.** It's proved that working out a day never panics, whether it's filled, rebuilt from its
changes, disturbed, poured into or rescued, or has a pour taken back. For writing and reading what's
kept, the notes, the trace, the ledger, the sound and the views, that's only tested. There, an index
or a `require` that isn't proved is checked as it runs, and panics if it fails. The other proofs say
nothing about a call that panics.

**Only tested:**

- Which pane lights a jar, how much it makes the jar sweat, and that the picture agrees.
- How much warmth the walls and the door let in, and the tempo.
- That each of a note's shares is within a hundredth of a spoonful of a count of each milligram,
  that no other shares that add up are nearer, and that a traced note is always one of today's.
- That the page shows and forecasts the right day. It's compared with a plain model through several
  days of moving, pouring, rescuing, taking back, undoing, redoing, reloading and going back. Another
  test checks that noon sounds as it was forecast.
- What happens with damaged text, a day from before there were pours, a browser that keeps nothing,
  and several tabs.
- What the page sends to the synthesizer: each note once, and none of the present's over a forecast.
- The synthesizer's samples: that all twelve jars sound at their pitches and from their sides, that
  each chord is still at noon, that the wobble that's shown for a stray jar in the major chord is
  heard, and that the drone fades.
- That the sound gets out. test/listen.mjs records what the built page sends to Chromium's
  loudspeakers, and finds the drone, the pure chord, a note and silence. It also tries the warning
  that there's no sound, and a browser that refuses it once. Nobody has judged the mix by ear.
- All that's drawn or written on the page, its controls, where the focus goes, and the phone's layout.
  test/carry.mjs tries a mouse button whose release is lost, and test/fullest_day.mjs a day with a
  pour for every jar in every minute.
- Where a press goes. Presses on and beside each note, each jar and the door are compared with a
  model of what's seen, by mouse and by finger. Swipes, pinches, double clicks and held keys are tried
  too, and test/touch.mjs sees the built page scroll and zoom. The touch screen is Chromium's emulated
  one, and no real phone has been tried.

## What was decided where the brief is silent

- Pitch goes as one over the square root of the hollow, and each millilitre carries off 2.4 kJ. The
  rates of sweating, the sun's path and the room's warming were chosen for the music. Jars don't
  shade each other, and sweat no slower when they're emptier or the room is cooler.
- Between notes, each jar hums at its pitch. That hum is what wobbles, and it's the noon chord. The
  wobble that's shown is the fastest between two jars on the same part, or an octave apart.
- A note in the shade has no pane, and is traced to the hot air or the door's draught.
- A note is its chip of glass, and a jar includes its name and its shadow. A press goes through all
  else: light, a note's flash, a halo, a trace's ray and time, and a pour's jug.
- A near miss is within 17 thousandths of the picture's width of a note's middle, and traces the
  nearest such note. There's no near miss for a jar or the door.
- A press is aimed when it lands, and acts when it lifts. Sliding off the door takes it back.
- A finger that lands while the page is still gliding from a swipe only stops it, or scrolls on.
- For half a second after dusk's "Begin tomorrow", the slider takes no press, since it widens into
  that button's place. Two quick clicks on the door still open it and shut it.
- A second finger counts wherever on the page it lands. Neither finger then presses or carries
  anything until both have lifted.
- A jar that can't budge hasn't been moved, so its later moves stand, and so does Redo.
- A later move is named only if it keeps a jar from the spot where it would otherwise have gone. If
  several do, it's the earliest.
- Undo, Redo, choosing a chord, beginning tomorrow and starting afresh all count as changing a tab.
  Opening one or playing it doesn't. What can't be used stays in the browser until the next change.
- Choosing tomorrow's chord doesn't end Redo, and "Start afresh" leaves Mute as it is.
- One jar is always chosen, at first the Pithos, and has a ring round its foot. Touching or moving a
  jar chooses it. Tabbing past one or tracing a note doesn't, and the choice isn't kept.
- A refused pour isn't a change, so Redo and later pours stand. A pour doesn't end a note's trace.
- Once 11:59 has begun, a pour would start at noon, so it's too late for a rescue. Likewise nothing
  can be poured once 17:59 has begun.
- A rescue replaces all the later pours of a jar that would miss, the afternoon's too. If that's
  enough, the jar gets no new pour.
- "Take back" doesn't ask first, and Redo doesn't bring the pour back. It clears any notice about an
  earlier pour. If it's refused, the focus stays on its button.
- Amounts come from rounded supplies, so taking back a rescue's pour can change what's listed for that
  jar's later pours by 1 ml. Their water is the same.
- If a note sounds partway through a pour, each spoonful's trace gives the whole pour and its own part.
- If sweat and pours both bear on a miss, the forecast names both, unless the pours overshot.
- A pour's amount stays on its jar for eight minutes of the day, where "under 1 ml" is "<1 ml". The
  list of pours comes 25 to a page.
- The wall's hot colours fade toward 30 °C on every day.

## The code

In site/src, rules/ has the water and all that follows from it, with no vars or views. piece.stet
has the state, shelf.stet the browser's storage, audio/ the synthesizer, picture/ the glass, and
panels/ the rest of the page. In picture/, aim.stet says what a press is on, and pressing.stet what
it does, so no note, jar or door should act on a pointer by itself. After changing a type that's
kept, run `stet accept`.

The tables are extra/data_table, and the tabs, dialog, toasts, icons and look are Stet's too. Four
parts that might have fitted were left: extra/sortable's dragging, since a finger has to rest before
it lifts anything, and a jar is carried at once; widgets/shortcuts, since the only keys belong to
the jar or the door that has the focus; widgets/tooltips, since a note's cause has to stay in view
after a touch; and extra/undo, since Undo goes straight back to the undisturbed day, even after a
reload, and has no steps to remember.
