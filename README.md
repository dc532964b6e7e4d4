# Jars Tuned by Noon

Twelve wet clay jars sweat under a rose window. Each sounds a note for every spoonful that it
loses, and its voice sinks as it empties. They were filled so that at noon they meet in one pure
chord. The page makes all of its own sound. It's written in Stet, whose pages are experimental, and
has been tried only in Chromium.

    stet run --watch    # serves it at http://127.0.0.1:8080
    stet prove          # proves the claims
    stet test           # runs the tests, some of them in Chromium
    stet release        # writes site/dist, which has to be served by https to make sound

## How to use it

- **Play.** The morning takes 141 seconds. It slows to a rest on noon, and the afternoon unravels.
  The slider goes to any minute.
- **Touch a note** as it rises, or a bead in the score, to trace it back through its spoonful and
  its warmth to its pane. Touching a jar, or pressing Enter on it, traces its latest note.
- **Drag a jar** (or use the arrow keys), **or open the door.** The page shows what noon will now
  be, lets you hear it, and works out tomorrow's fillings, for any of four chords.

## The rules that it keeps

**Proved,** for every arrangement of the room and every chord:

- If the morning is undisturbed, every jar's pitch at noon is exactly its part in the chord. That
  those parts have the ratios that the chord is named by is only tested.
- Tomorrow is filled for the room as it's left tonight, so the same holds of it.
- Whatever is done, no jar overflows or runs dry, no hollow shrinks, and no jar stands in another.
- A jar has one note for each 5 ml that it loses, in the second that it finishes losing it.
- The ledger adds up. For each jar, what's left and what's sweated make what was poured, the water
  and the hollow make the whole jar, and the notes and the warmth follow from what's sweated. What's
  left is within 1 ml of the water that sets the pitch. The totals are the sums of the rows, and the
  room's cooling comes from the total that's sweated.
- A note's causes add up to its whole spoonful, and today's filling and its change make tomorrow's.
- Playing never steps over noon, however slow a frame is.

The proofs are about calls that return. That nothing panics is only tested.

**Only tested:**

- Which pane lights a jar, how much it makes the jar sweat, and that the picture agrees.
- How a note is shared among its causes, which is compared with a count of each milligram.
- That a disturbance never alters the water already lost, and that noon sounds as it was forecast.
- The sound: that the page plays each note once, that jars sound at their pitches and beat at their
  difference, and that the drone fades. The tests measure the synthesizer's samples and what the page
  sends it. The link to the browser's audio thread was checked by hand, from its spectrum. Nobody
  has judged the mix by ear.
- All that's drawn or written on the page, and its controls.

## What was decided where the brief is silent

- Pitch goes as one over the square root of the hollow, and each millilitre carries off 2.4 kJ. The
  rates of sweating, the sun's path and the room's warming were chosen for the music. Jars don't
  shade each other, and sweat no slower when they're emptier or the room is cooler.
- Between notes, each jar hums at its pitch. That hum is what wobbles, and it's the noon chord. The
  wobble that's shown is the fastest between two jars on the same part, or an octave apart.
- A note in the shade has no pane, and is traced to the hot air or the door's draught.
- The drone follows the thermometer, and is silent from 30 °C down. If you leave most of the jars in
  shade they cool the room less, so some drone is left at noon.
- A change counts from the next whole minute. Going back replays your changes, and a new change
  replaces any that came later. Nothing is saved when the page is reloaded.

## The code

In site/src, rules/ has the water and all that follows from it, with no vars or views. piece.stet
has the state, audio/ the synthesizer, picture/ the glass, and panels/ the rest of the page.

The tables are extra/data_table, and the tabs, icons and look are Stet's too. Two parts that might
have fitted were left: widgets/shortcuts, since the only keys belong to the jar or the door that has
the focus, and widgets/tooltips, since a note's cause has to stay in view after a touch.
