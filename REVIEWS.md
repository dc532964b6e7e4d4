# Reviews

## 2027-01-08, after "Let me take back one pour"

One bug was found, and it isn't in taking back a pour.

### Bug: on a phone, touching a note can open the door, or trace another note

**Input.** A touch screen of 390 by 740, on Day 1, paused, with nothing kept. Go to 10:30, and tap the
very middle of the Ghara's note 15, the lone brown chip just below and left of the door. In a page
test, that's ``tab.tap(css(`[data-note="Ghara 15"]`))`` after `open_phone()`.

**The right answer.** That note is traced, and the day is unchanged. SPEC.md says "Touch any note to
trace it back", and that an undisturbed morning always reaches its chord. A mouse click on the same
point gives "Ghara's note, from the hot air", and noon stays pure.

**What it did.** Nothing is traced, and the door opens. "Noon will be sour", all twelve jars miss, and
the day is kept that way. If the listener had just pressed Undo, Redo is gone, and that day with it.

Other taps on the middle of a note, from the same start:

| Time | Note | What it did |
|-|-|-|
| 12:00 | Ghara 20 | Opens the door. So do Amphora 60 and 61 at 16:00. |
| 9:00 | Kendi 9 | Traces the Hydria's note 27, and chooses the Hydria, so the next pour goes there. |
| 12:00 | Botijo 64 | Traces the Pithos's note 34. |
| 9:00 | Hydria 27 | Nothing. |

Of the 121 plainly visible notes at 9:00, 10:00, 11:00 and 12:00, 18 went wrong by touch at that size.
None did with a mouse at that size, or by touch at 820 or 1,400 pixels wide. This was Chromium's
emulated touch screen, and no real phone was tried.

### For the owner to decide

README.md's rules allow each of these, but they could cost a listener something.

1. **Should "Take back" ever be refused?** This is README.md's open question. Pour four cups into the
   Pithos at 9:00, rescue noon at 10:00, and take back the cups. It's refused until the rescue's line
   has been taken back, though the ticket names no exception. The refusal is clear, and loses nothing.
2. **Should the page say when a move replaces later ones?** It does for a pour. Move the Kendi at 10:00,
   reload, which goes to 6:00, and press Up and then Down on it. The move of 10:00 is gone without a
   word, and there's nothing to undo or redo.
3. **Should "Begin tomorrow" ask first, or be undoable?** One press drops today's pours and the times of
   its changes for good. In a wide window, when the day's only change is a pour and that's taken back,
   this button slides to just where "Take back" was. A double click is safe, but a later click isn't.
4. **May taking back one line change the amount on another?** Open the door at 10:00, and rescue noon at
   11:00. At 11:10 shut it and rescue again. Take back the Zeer's pour of 11:00, and its line of 11:10
   goes from −29 to −30 ml. The water is the same, but it looks as if another pour was altered.

### What else was tried

All of this was in the built page, in Chromium, and found nothing wrong.

- 1,200 random steps of pouring, moving, the door, rescuing, taking back, tracing, Undo, Redo, reloading
  and new days. The ledger added up and matched the pitches, no change altered the past, each rescue and
  each new day was pure, and taking back a pour left the others' water alone.
- A double click, a double tap and a held Enter on "Take back". Each strikes just one line.
- Changes at 11:59, 17:59 and 18:00, playing through noon, and dragging a jar or the slider during play.
- Sixteen kinds of odd, old or damaged kept text, a browser that forbids storage, and two tabs.
- test/fullest_day.mjs, with its 8,640 pours, and test/listen.mjs. Nothing was judged by ear.
