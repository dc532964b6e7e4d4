# Reviews

The four bugs below have since been mended, and the owner has settled the questions. A direct hit
beats a near miss, a double click or a held key counts once where README.md says so, and all else
stays as it was.

## 2027-01-08, a second look at the same code

Three more bugs were found, all in how the picture takes a finger or a click. The first review's bug,
further down, is still open. Each input starts on Day 1, paused, with nothing kept. The touch screen
was Chromium's emulated one, driven by `Input.dispatchTouchEvent`, and no real phone was tried.

### Bug 1: pinching to zoom moves a jar, and sours noon

**Input.** A touch screen of 390 by 740, at 9:00. Put two fingers down together, one on the middle of
the Zeer and one on the wall 100 pixels above it, and spread them by 30 pixels each.

**The right answer.** The page zooms, and the day is unchanged. The listener only looked closer, as one
would at notes that are 6 pixels wide, and SPEC.md says that an undisturbed morning reaches its chord.

**What it did.** The page zooms, and the Zeer also moves forward by 78 of the floor's units. "Noon will
be sour", by −9 cents, and the day is kept that way. If Undo had just been pressed, Redo is gone, and
that day with it. The same pinch moved 10 of the 12 jars, and soured noon for 7, by up to 109 cents.
A pinch with both fingers on the wall changes nothing.

### Bug 2: on a phone that's held sideways, a swipe doesn't scroll to Play

**Input.** A touch screen of 740 by 390. Play is 340 pixels below the screen, so swipe up to find it,
from (370, 370) to (370, 170). Try again from (148, 300), which is bare wall.

**The right answer.** An ordinary swipe can bring the controls into view, since nothing can be played
without them. At least the one from the wall should scroll.

**What it did.** Neither scrolls at all. The first drags the Hydria, so noon is sour by +96 cents, and
that's kept. The picture is taller than the screen, so once the heading has gone by, the only ways on
are a 15-pixel margin at each side, or two fingers. It doesn't scroll at 844 by 390 either.

### Bug 3: a note that can't be seen takes a click that's meant for a jar

**Input.** A mouse, at 1,400 by 1,000. Go to 14:50, and pick the Zeer from the list. Click the middle of
the Pithos, which has no note to be seen on it or near it. Press "Pour 50 ml".

**The right answer.** The Pithos is chosen, its latest note is traced, and it gets the cup. README.md
says "Touching or moving a jar chooses it", and "Touching a jar … traces its latest note".

**What it did.** It traces the Botijo's note 76, which has faded away. The Zeer stays chosen, and the
list reads "14:50, Zeer, +50 ml". A drag from the same point doesn't move the Pithos. Unlike the first
review's bug, this needs no touch screen.

### For the owner to decide

1. **Should a near miss on a note win over a direct hit on a jar?** The near miss is deliberate. But at
   9:00 a click on the Tinaja's middle, 15 pixels from the middle of the Surahi's note 69, traces that
   note, and neither chooses nor drags the Tinaja. Two fifths of its bare clay do the like then. It's
   one way to "pour into the wrong jar", as the ticket puts it.
2. **Should a double click or a held key count once?** A double click on the sidebar's "Begin tomorrow"
   can go from Day 1 to Day 3, and a held Enter opens and shuts the door at every repeat.
3. **Do these two small things matter?** At 320 pixels wide, dusk's buttons make the page 19 pixels too
   wide. In forced colours the needles vanish, though their figures stay.

### What else was tried

All of this was in the built page, in Chromium, and found nothing wrong.

- A whole day in real time, with a jar carried for two minutes of it and then rescued. Noon came on time
  and was pure, memory stayed at 8 MB, and a reload gave the same score, ledger and forecast.
- Each of that jar's 173 traces, whose amounts added up, and four more days, one in each chord, with the
  door changed each afternoon. Every noon was pure.
- Leaving the page and coming Back, with and without the browser's page cache.
- Sorting the ledger by each column, 45 clicks on the score, and windows from 320 to 2,560 pixels wide.
- During play: the slider, the list of jars, backing out of "Start afresh", and the focus on a jar that
  passes another. Also where Tab goes after a button has been disabled or has gone.

The sound wasn't listened to this time.

## 2027-01-08, after "Let me take back one pour"

One bug was found, and it isn't in taking back a pour.

### Bug: on a phone, touching a note can open the door, or trace another note

**Input.** A touch screen of 390 by 740, on Day 1, paused, with nothing kept. Go to 10:30, and tap the
very middle of the Ghara's note 15, the lone brown chip just below and left of the door. In a page
test, that's ``tab.tap(css(`[data-note="Ghara 15"]`))`` after `open_phone()`.

**The right answer.** That note is traced, and the day is unchanged. SPEC.md says "Touch any note to
trace it back", and that an undisturbed morning always reaches its chord. A mouse click on the same
point gives "Ghara's note, from the hot air", and noon stays pure.

**What it did.** Nothing is traced, and the door opens. "Noon will be sour", all twelve jars miss, and
the day is kept that way. If the listener had just pressed Undo, Redo is gone, and that day with it.

Other taps on the middle of a note, from the same start:

| Time | Note | What it did |
|-|-|-|
| 12:00 | Ghara 20 | Opens the door. So do Amphora 60 and 61 at 16:00. |
| 9:00 | Kendi 9 | Traces the Hydria's note 27, and chooses the Hydria, so the next pour goes there. |
| 12:00 | Botijo 64 | Traces the Pithos's note 34. |
| 9:00 | Hydria 27 | Nothing. |

Of the 121 plainly visible notes at 9:00, 10:00, 11:00 and 12:00, 18 went wrong by touch at that size.
None did with a mouse at that size, or by touch at 820 or 1,400 pixels wide. This was Chromium's
emulated touch screen, and no real phone was tried.

### For the owner to decide

README.md's rules allow each of these, but they could cost a listener something.

1. **Should "Take back" ever be refused?** This is README.md's open question. Pour four cups into the
   Pithos at 9:00, rescue noon at 10:00, and take back the cups. It's refused until the rescue's line
   has been taken back, though the ticket names no exception. The refusal is clear, and loses nothing.
2. **Should the page say when a move replaces later ones?** It does for a pour. Move the Kendi at 10:00,
   reload, which goes to 6:00, and press Up and then Down on it. The move of 10:00 is gone without a
   word, and there's nothing to undo or redo.
3. **Should "Begin tomorrow" ask first, or be undoable?** One press drops today's pours and the times of
   its changes for good. In a wide window, when the day's only change is a pour and that's taken back,
   this button slides to just where "Take back" was. A double click is safe, but a later click isn't.
4. **May taking back one line change the amount on another?** Open the door at 10:00, and rescue noon at
   11:00. At 11:10 shut it and rescue again. Take back the Zeer's pour of 11:00, and its line of 11:10
   goes from −29 to −30 ml. The water is the same, but it looks as if another pour was altered.

### What else was tried

All of this was in the built page, in Chromium, and found nothing wrong.

- 1,200 random steps of pouring, moving, the door, rescuing, taking back, tracing, Undo, Redo, reloading
  and new days. The ledger added up and matched the pitches, no change altered the past, each rescue and
  each new day was pure, and taking back a pour left the others' water alone.
- A double click, a double tap and a held Enter on "Take back". Each strikes just one line.
- Changes at 11:59, 17:59 and 18:00, playing through noon, and dragging a jar or the slider during play.
- Sixteen kinds of odd, old or damaged kept text, a browser that forbids storage, and two tabs.
- test/fullest_day.mjs, with its 8,640 pours, and test/listen.mjs. Nothing was judged by ear.
