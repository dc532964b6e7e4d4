# Jars Tuned by Noon

This web page, written in Stet, plays a piece of music in which every note can show its cause.
Twelve wet clay jars sweat under a rose window. Each sounds a note for every spoonful that it loses,
and its voice sinks as it empties. They were filled so that at noon they meet in one pure chord. You
can spoil that chord by moving a jar, opening the door or pouring in water, and then mend it. The
page makes all its own sound.

## Run it, and hear noon

    stet run --watch

Open http://127.0.0.1:8080, turn your sound on, and press "Play". The morning takes 141 seconds, and
you'll hear the wobble between the jars slow and stop. If you can't wait, press "Play from 11:30".
Touch a note as it rises, and the page traces it back to the pane that lit its jar.

### An example: spoil noon, and rescue it

Run that command and open the page. If you've been there before, press "Start afresh" and agree.

1. Click the door to open it. Its draught will dry every jar too fast, so the page says "Noon will
   be sour", and the Pithos's needle under the picture reads "Noon: −22 cents".
2. Press "Hear noon", and you'll hear that sour chord for five seconds.
3. Press "Rescue noon". Twelve pours are listed, and the first is 6:00, Pithos, +102 ml. The page
   says "Noon will be pure", and the needle reads "Noon: 0 cents".
4. Press "Play from 11:30". The clock soon rests on 12:00, and the gauge reads "One pure chord". The
   ledger at the foot of the page then has this row.

| Jar | Filled | Added | Sweated | Left | Hollow | Pitch | Notes | Warmth taken |
|-|-|-|-|-|-|-|-|-|
| Pithos | 7,172 ml | 102 ml | 274 ml | 7,000 ml | 4,000 ml | 120.0 Hz | 54 | 657.6 kJ |

## What's proved and what's only tested

    stet prove            # proves the claims
    stet test             # runs the tests, some of them in Chromium
    stet test --scripts   # also hears and drives the built page, with `chromium` or CHROME_PATH
    stet release          # writes site/dist, which has to be served by https to make sound

**The amounts are proved,** for every arrangement of the room and every chord. The main promises are
that an undisturbed morning reaches its chord, that a rescue does too, and that the water adds up.
Each subject under "The rules" says just which of its rules are proved.

**What the page draws, says and sounds is only tested.** So even for a proved rule, it's only tested
that each control does what it says, to the right jar, line or note, and that the page shows the
right day and time. The tests compare the page with a plain model through several days of changes,
and compare presses all over the picture with a model of what's seen. They check the synthesizer's
samples, but a stray jar's wobble only in the major chord. The scripts in test/ drive the built
page, record what reaches Chromium's loudspeakers, and open a day with a pour for every jar in every
minute.

**Working out a day is proved never to panic,** whether it's filled, rebuilt from its changes,
rearranged, poured into or rescued, or has a pour taken back. For writing and reading what's kept,
the notes, the trace, the ledger, the sound and the views, that's only tested. There, an index or a
`require` that isn't proved is checked as it runs, and panics if it fails. The other proofs say
nothing about a call that panics.

**Some things haven't been tried.** The page has been run only in Chromium, with its emulated touch
screen, and never on a real phone. Nobody has judged the mix by ear. Stet's pages are experimental,
and so is the model of a page that the proofs about its state rest on.

## The rules

A *change* is a move of a jar, a swing of the door or a pour, and a *pour* includes ladling. A day
with no changes is *undisturbed*. A rule that begins with **Proved** is proved, except where it says
otherwise. The others are at most tested, unless they name a part that's proved.

### Water, sound and time

- Pitch goes as one over the square root of the hollow, and each millilitre carries off 2.4 kJ. The
  rates of sweating, the sun's path, the room's warming and the tempo were chosen for the music.
  Jars don't shade each other, and sweat no slower when they're emptier or the room is cooler. A jar
  is lit just where the picture shows it lit.
- **Proved:** A jar's pitch follows from the water that's in it. Its hum, its notes, the ledger and
  the forecast all take that pitch.
- **Proved:** Whatever is done, no jar overflows or runs dry, and no voice leaves the range from 80
  to 2,000 Hz. A hollow never shrinks and a voice never rises, except while water is poured into
  that jar.
- **Proved:** Each jar has one note for each 5 ml that it loses, in the second that it finishes
  losing it. It's only tested that each is sounded once, from its jar's side, and none over "Hear
  noon".
- Between notes, each jar hums at its pitch. That hum is what wobbles, and it's the noon chord. The
  wobble that's shown is the fastest between two jars on the same part, or an octave apart.
- **Proved:** The drone is full from 36 °C up, falls with each tenth of a degree, and is silent
  exactly when the room is at its mark or below. The mark is the noon temperature of the undisturbed
  day that the jars were filled for, or 30 °C if that's warmer, and no change moves it. So an
  undisturbed morning has no drone at noon. It's only tested that it falls evenly, and that the
  wall's hot colours fade toward 30 °C on every day.
- The day slows to a rest on noon, and the afternoon unravels. The slider goes to any minute. At
  dusk, Play reads "Replay today", and has "Begin tomorrow" next to it.
- **Proved:** A frame of play never skips noon, runs backward or goes past dusk, however slow it is.
  In the morning, any frame of a millisecond to a second brings noon nearer. That the frames keep
  coming is only tested.

### Noon and tomorrow

- **Proved:** If the morning is undisturbed, every jar's pitch at noon is exactly its part in the
  chord. That those parts have the ratios that the chord is named by is only tested.
- The page shows what noon will be, lets you hear it, and says what a cent is. A miss that's too
  small to show is said in words, and such a noon isn't called pure. A needle reads "<1", the jars
  miss by "less than a cent" if every stray needle does, and the wobble is "less than 0.1", in the
  forecast and the gauge.
- **Proved:** A jar's miss is blamed on sweat alone exactly when its morning's pours add up to
  nothing. It's blamed on pours alone exactly when sweat didn't push the jar in the direction of
  that miss. It's only tested that the forecast names both if both bear on a miss, unless the pours
  overshot.
- **Proved:** Tomorrow starts undisturbed. It's filled for whichever of the four chords is chosen,
  and for the room as it's left tonight, wherever the slider is.
- **Proved:** The list of fresh fillings has each jar whose filling differs tomorrow, once, and no
  other. Its figures are the two days' real fillings, rounded down to millilitres, and their
  difference. It's only tested that a difference of no whole millilitre reads "under 1 ml".

### The ledger

- The ledger counts up to the start of the minute on the clock, and says so.
- **Proved:** It has a row for each of the twelve jars. In each, filled + added − sweated = left,
  the water and the hollow make the whole jar, and the notes and the warmth follow from what's
  sweated. What's left is within 1 ml of the water that sets the pitch. The totals are the sums of
  the rows, and the room's cooling comes from the total that's sweated.
- **Proved:** "Added", like a pour's amount, is the supply after less the supply before, each
  rounded down to millilitres. So it's negative for ladling.

### Tracing a note

- Touching a rising note, or a bead in the score, traces it back through its spoonful and its warmth
  to its pane. A note in the shade is traced to the hot air or the door's draught. Touching a jar,
  or pressing Enter on it, traces its latest note. A traced note is always one of today's. A move or
  the door ends the trace of one that's still to come, and a pour doesn't.
- **Proved:** A note's shares add up to its whole spoonful. Each source that's named drew water from
  that jar in the minutes since its previous note, and the draught draws only when the door is open.
  The source that weighs most comes first, and rounding moves a share by less than a hundredth of
  the spoonful. Weighing the sources is only tested, and so is that the shares are the nearest
  hundredths that add up.
- A note's colour and ray go to its largest single source, even if two panes together weigh more.
- A trace tells of any water that was poured or ladled during its spoonful, with the amount, and
  never says that a voice was lowered when it rose. If a note sounds partway through a pour, each
  spoonful's trace gives the whole pour and its own part. Of this, it's proved only that the list
  has just that jar's pours that flow in the time that's asked about.
- Tracing, scrolling and zooming never change the day or what's kept, and never end Redo. Of this,
  it's proved only that tracing a note doesn't itself write to what's kept.

### Moves and the door

- A jar is moved by dragging it or by the arrow keys. Like any change, a move or the door counts
  from the next whole minute. A move replaces only that jar's later moves, and the door only its own
  later changes. All else happens at its own minute.
- **Proved:** No change, nor a rescue, alters the room or the water up to the second that it's made.
- **Proved:** Moving a jar never alters the door, another jar's spot or a pour. The door never
  alters a jar's spot or a pour. Either change holds for the rest of the day, and if a jar can't
  budge, the day is unchanged, so its later moves stand. That a jar goes where it's put is only
  tested.
- **Proved:** Any two jars are far enough apart for their bellies to clear, all day. It's only
  tested that a jar slides round, or stays, if the spot that's wanted isn't clear for the rest of
  the day.
- If a later move keeps a jar from the spot where it would otherwise have gone, the page names that
  jar and its time, or the earliest if there are several. Of this, it's proved only that the jar
  that's named is another one, and does move at the time that's given.

### Pours

- One jar is always chosen for pouring, at first the Pithos, and has a ring round its foot. Touching
  it, moving it, pressing Enter on it or picking it from the list chooses it. Tabbing past a jar or
  tracing a note doesn't, and the choice isn't kept. Its thread on the score is highlighted and
  named.
- A pour is a spoonful (5 ml) or a cup (50 ml). It starts at the next whole minute, and flows evenly
  through it. None can start at 18:00, so nothing can be poured once 17:59 has begun. A jar's pours
  in the same minute add into one, and vanish if they cancel. A pour replaces only that jar's later
  pours, and the page says when it has.
- **Proved:** A jar's supply is its dawn filling, plus what's been poured in, less what's been
  ladled. It stays between the water that the jar holds at a pure noon and 1,550 ml more, both
  included. A pour is refused exactly when it would break this or is too late to start, and then the
  day is unchanged. Any other pour has changed its jar's supply by just its amount when its minute
  ends. The supply then stays there, and no other jar is touched. That a refusal says why is only
  tested.
- **Proved:** Only sweat makes notes and cools the room. A pour, a rescue or taking a pour back
  alters no jar's spot or sweat, nor the door. So it alters no note's time or number, no
  temperature, no drone, and none of tomorrow's fillings. That it alters no note's shares is only
  tested.
- **Proved:** The list of today's pours has each one once, with its amount, by time and then in the
  ledger's order. That it comes 25 to a page is only tested.
- A pour is seen at its jar, with that jar's noon needle, on a phone too. Its amount stays on the
  jar for eight minutes of the day. One that comes to no whole millilitre is "<1 ml" there, and
  "under 1 ml" elsewhere. Each pour is marked on the score, where the thread steps at that minute.

### Rescuing noon

- "Rescue noon" is offered whenever noon wouldn't be pure and a pour can still start by 11:59. Once
  11:59 has begun, the page says that it's too late.
- **Proved:** After a rescue, every jar's pitch at noon is exactly its part, whatever was done
  before. A jar that would have reached its part anyway is left alone.
- Each other jar gets the exact pour that it needs, under the rules for pours. That replaces all its
  later pours, the afternoon's too, and if that's enough, it gets no new one. The amounts stay
  fixed, so a further change can sour noon again.

### Taking back a pour

- Each line of "Today's pours" has a "Take back" button, which a screen reader names by its jar and
  time. It doesn't ask first, and works wherever the clock is, whether the line was poured, ladled
  or part of a rescue. All that's heard and shown follows at once, and any notice about a pour goes.
- **Proved:** Taking back removes that pour, keeps every other's time and water, and alters nothing
  before its minute. So a pour that it had replaced doesn't come back. It doesn't move the clock,
  pause the piece, choose another jar or end a trace. Once no pour is listed, the day is exactly
  what its moves and its door make by themselves.
- Amounts come from rounded supplies, so taking back a rescue's pour can change what's listed for
  that jar's later pours by 1 ml.
- **Proved:** Taking back is refused just when the supply would leave its limits, and the day is then
  unchanged. The refusal names a later pour of that jar's that would break a limit. A jar's last
  pour can always be taken back, so working backward clears the way. That it names the first such
  pour is only tested.
- The focus goes to the next line's button, or to the last one's if there's no next, or to "Hear
  noon" if the list empties. After a refusal it stays. If a page of the list empties, the one before
  it shows.

### Undo and Redo

- **Proved:** "Undo today's changes" goes back to the undisturbed day that the jars were filled for,
  and sets the changed day aside, whole. Redo brings that back. Any change to the day ends Redo, and
  so does a rescue, taking a pour back or beginning tomorrow. So Redo never brings back a pour that
  was taken back. It's only tested that a reload and "Start afresh" end it too, and that playing,
  choosing a chord, a refused pour and a jar that can't budge don't.

### What's kept

- The browser keeps the day's number, the room and chord that today was filled for, today's changes,
  and tomorrow's chord. The page reopens on that day, paused at 6:00.
- **Proved:** The text that's written for a day reads back as exactly that day, with its number and
  tomorrow's chord. So it has the same pours, notes, noon and fresh fillings. That the page writes
  it, and reads it as it opens, is only tested.
- A tab writes at each change, and at taking a pour back, Undo, Redo, choosing a chord, beginning
  tomorrow and starting afresh. Opening it or playing it writes nothing. Two tabs don't disturb each
  other's day, and the one that wrote last is kept, whole.
- If what's kept can't be read, or breaks a rule of the room or the supply's limit, the page opens
  on Day 1 and says so. That text stays in the browser until a tab next writes. A day that was kept
  before there were pours still opens. If the browser refuses to keep anything, the piece works, and
  says so.
- **Proved:** "Start afresh" acts only after a yes. It's only tested that it then goes back to Day 1
  as it first was, and leaves Mute as it is.

### Mouse, finger and phone

- A press, by mouse or by finger, is aimed when it lands and acts when it lifts, though sliding off
  the door takes it back. It goes to the note, jar or door that's seen on top at that point. A note
  is its chip of glass, and a jar includes its name and its shadow. A press goes through all else: a
  faded note, light, a note's flash, a halo, a trace's ray and time, and a pour's jug.
- A note has faded when it's under 15% opaque, for the last 39 seconds of its 13 minutes in the air.
- Only a press that's on nothing can be a near miss. That traces the nearest unfaded note whose
  middle is within 17 thousandths of the picture's width. There's no near miss for a jar or the
  door.
- A swipe scrolls from anywhere in the picture but a jar, at any size. One finger that starts on a
  jar carries it, in any direction, without scrolling. A finger that lands while the page is still
  gliding from a swipe only stops it, or scrolls on.
- A second finger makes a pinch, wherever on the page it lands. If the first has already moved a
  jar, that's set down where it is, and otherwise nothing changes. Neither finger then presses or
  carries anything until both have lifted.
- A double click or double tap on either "Begin tomorrow" counts once, and so does a held Enter or
  Space on those buttons or the door. For half a second after dusk's button, the slider takes no
  press, since it widens into that button's place. Two quick clicks on a cup pour two cups, two on
  the door open it and shut it, and a held arrow goes on moving a jar.
- On a narrow screen, a line under the picture gives the traced note's jar and chief source, and
  another noon's verdict. Each leads to the rest. Nothing shifts under a finger that carries a jar.

## The code

In site/src, rules/ has the water and all that follows from it, with no vars or views. The state is
in piece.stet (today and its changes), playback.stet (the clock and what's heard), selection.stet
(the traced note, the chosen jar and the topic), notices.stet and shelf.stet (the browser's
storage). The synthesizer is in audio/, the glass in picture/, and the rest of the page in panels/.
In picture/, aim.stet says what a press is on, pressing.stet what it does, and quirks.stet how
browsers get in the way. So no note, jar or door should act on a pointer by itself. After changing a
type that's kept, run `stet accept`.

Claims spell out figures such as 1_550_000, and spec functions and the tests' models repeat what the
code works out. Don't merge them with the code, since one slip would then change both.

The tables are extra/data_table, and the tabs, dialog, toasts, icons and look are Stet's too. Four
parts that might have fitted were left: extra/sortable's dragging, since a finger has to rest before
it lifts anything, and a jar is carried at once; widgets/shortcuts, since the only keys belong to
the jar or the door that has the focus; widgets/tooltips, since a note's cause has to stay in view
after a touch; and extra/undo, since Undo goes straight back to the undisturbed day, even after a
reload, and has no steps to remember.
