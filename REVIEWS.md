# Reviews

Of the bugs below, two are still open: the evidence that opens by itself in a later replay, and a
session's distance being cut at 320 pixels. The rest are fixed. The owner has answered all eight
questions: those rules stay, and README.md gives their limits.

## 2027-01-09, at 7fdb9cd

Two bugs, both in the screens. I found no fault in the brief's rules on sessions, groups and sides.

I drove the built page in Chromium with real keys and presses, at 390 and 1280 pixels. I tried double
presses, odd names, distances and dates, two tabs, leaving a half-typed time, full storage, and copies
that were cut short or had impossible strokes. With 300 sessions and 60 paddlers, no step took a second.
Through the rules, I planned and logged 2,567 trials and practices in 500 random seasons, with strokes
and absences. Each was found, had even sides and its strokes in row 1, and had nobody away or on a wrong
side. Each was still offered after its first time, and the book came back the same from a copy.
Nothing was tried on a real phone, or in another browser.

### Bugs

**1. Choosing one stroke with the keyboard can clear the other, with no notice.**

- Input: on the sample, in Squad, name Tsz Hin as Left stroke. Tab to Right stroke, and press Down four
  times to reach Carmen, without opening the list.
- Right answer: Tsz Hin and Carmen, as when Carmen is picked directly. The ticket and README.md only
  clear a stroke who is named as the other, and the coach named Carmen.
- What it did: Left stroke became Nobody as the keys passed Tsz Hin, and that was saved. The race crew
  has Ka Ho in row 1 left, and Tsz Hin in row 3. One Undo gives Nobody and Tsz Hin.
- Typing a name does it too. With Tsz Hin as Right stroke, type `Tom` in Left stroke, and Right stroke
  is Nobody. It takes a stroke who can paddle on either side.

**2. The boat cuts ordinary names short, so that different paddlers look the same.**

- Input: in a new book, add Cheung Ka Ho, Cheung Ka Man, Wong Siu Ming, Wong Siu Man and Cheung Ka Wai.
  Set Seats to fill to 4, and open Effects.
- Right answer: the coach can read who has each seat. The boat is the only place that gives the race
  crew's seats, or a suggestion's whole crew, and the page refuses two paddlers with one name for that
  reason.
- What it did: both rows read "Cheung Ka …" and "Wong Siu …", and a seat has no tooltip. All five are
  under Not tested yet, so nothing on the screen shows which Cheung is the reserve. Next swap's boat
  cuts them the same way, even at 1280 pixels.

### For the owner to decide

README.md or an earlier closing note names each of these limits. I tried them, and they could hurt.

1. **One piece more or less, and a session is no longer "in trips".** Follow case 7 of the strokes
   ticket, and then delete piece 8 or press Add a piece once. The race crew has Nok in row 1 left and
   Ka Ho in row 7 again, which that case was meant to end. README.md doesn't give this limit. Should
   such a session still go by the seats that it began in?
2. **A time that no boat could do is dropped with no notice outside its own row.** Log the sample's trial
   as `2.01`, `2.05`, `2.01` and `2.05`, as one might on a number pad with no colon. They're read as about
   two seconds. Effects and Next swap say nothing, and Next swap offers Log this trial again. Should
   the notice about times that are set aside count these too?
3. **A slip of under 6% can change the crew.** Log the sample's trial as 2:07, 2:05, 2:01 and 2:05, where
   the first was 2:01. Ho Yin goes from −0.4 and In to −1.0 and Reserve, with a range that excludes
   zero. There's no warning. An earlier ticket accepted this.
4. **So can one time from another day.** Add a piece to the sample's session of May 31, and time it as
   2:10. Tsz Hin becomes a reserve, and safe places fall from 8 to 1. The only warning is that
   session's line about its date, as an earlier ticket asked.
5. **4 trips puts tiredness down to the third swap's reserve.** In a new book of P1 to P24, log 4 trips
   with equal paddlers who lose 0.5 s a piece: 2:00, 2:10.5, 2:01, 2:11.5, 2:02, 2:12.5, 2:03 and 2:13.5.
   P3 gets +0.3 and P23 gets −0.3, though both ranges still include zero. With 6 trips and the same
   fade, all eight get 0.0. Should Next swap mention this when 4 trips is chosen?

## 2027-01-09, a second look, at 2ce4692

Five more bugs, all in the screens. None loses a time. The two above are still there to mend, as no
code has changed. I too found no fault in the brief's rules on sessions, groups and sides.

I read the rules and the screens, and drove the released page in Chromium by mouse, keyboard and
emulated touch, from 320 to 1280 pixels. These had no fault: dragging pieces, Undo while typing, sorted
tables, Who can't come, five time zones with their locales, dark mode, a saved book that was cut short,
a copy with a byte order mark, and a tab that was frozen or came back by Back after another had saved.
In about 4,000 random presses, edits and undos, nothing panicked, and the times, seats, names and
strokes on the screen matched the saved book. Nothing was tried on a real phone, or in another browser.

### Bugs

**1. A date that the page refuses still replaces the saved one.**

- Input: on the sample, open the session of May 31. Type `04312026` in Date, with the month first, and
  press Note.
- Right answer: it's still May 31. README.md says "Text that doesn't read never replaces a saved value."
- What it did: a notice says that the date is invalid, but the session is now saved as April 3, which
  nobody typed. It goes from last in the season to second, and nothing shows the date that it had.
- A short year does it too. On January 9, 2027, log the sample's trial and type `122026`, for 12/20/26.
  The notice says "Enter the year in full", and December 20, **2027** is saved. One Undo gives December
  2, 2027, and not January 9.

**2. The first press after typing a time can do nothing.**

- Input: at 1280 by 900, log the sample's trial. Type `2:01`, `2:05`, `2:02` and `2:06`, with Enter after
  the first three only. Press Add a piece.
- Right answer: the time is saved and a fifth piece is added, as they are if Enter is pressed first.
- What it did: the time is saved, the button jumps up 81 pixels, and no piece is added. Likewise, type
  piece 2's time and press piece 3's More or Crew button: no menu opens, and the keyboard doesn't go to
  the boat. All three also happen by touch at 390 pixels. I saw it after pieces that list their changes.

**3. Two paddlers can have names that look just the same.**

- Input: on the sample, add `Ka  Ho`, with two spaces. Or paste `Mei Ling` with a no-break space in it.
- Right answer: refused, as `Ka Ho` is, with "would be in the book twice".
- What it did: both are added, with no notice. With the second Ka Ho, the race crew reads Ka Ho in row 1
  left and in row 10 left, Ho Yin loses a place, and Not tested yet reads "Ka Ho, Winnie & Ka Ho".

**4. At 320 pixels, Squad hides the button for the right side.**

- Input: open the sample's Squad at 320 pixels wide, by touch.
- Right answer: L, E and R can be seen and pressed, as they can at 375.
- What it did: all but a sliver of R is cut off, and a tap where it belongs does nothing. Winnie seems to
  have no side, and her name reads "Wi…". A session's distance reads "5…" for 500. R is partly cut off at
  344 and 360.

**5. A paddler's evidence opens by itself in a later replay.**

- Input: on the sample's Effects, press Replay, and then Priya & Siu Ming while they're a group. The
  dialog goes when the group splits. Let the replay end, and press Replay again.
- Right answer: the replay plays with no dialog, since no name was pressed.
- What it did: their dialog opens over the replay at session 1.

### For the owner to decide

1. **One swap puts a changing tide down to the paddlers.** Its order cancels tiredness, but if the tide
   is building, both of its comparisons favor the same paddler. Log the sample's trial with equal
   paddlers, and a tide that helps out and hinders back by 0.5 s more each piece: 2:00, 2:10.5, 1:59 and
   2:11.5. Ivy is In, and Ho Yin is a reserve at −0.7, with a range that excludes zero. With the tide
   changing the other way (2:00, 2:09.5, 2:01, 2:08.5), Ivy gets that −0.7. With a steady tide both get
   −0.4. SPEC.md takes a session's tide to be similar, but neither README.md nor Next swap gives this
   limit. Should they, or should the reckoning allow for it?
2. **A bigger win can give a smaller effect.** In a new book of P1 to P21, log the trial with P21 faster
   than P1 both ways. By 3 s (2:03, 2:00, 2:00, 2:03), P21 gets +0.9. By 5 s it's +0.7, and by 7 s it's
   +0.4, with no place safe. Every time counts, and there's no warning. An earlier ticket kept the spread
   of 0.6 s, but README.md doesn't say that a larger gap is taken for luck. Is that right for a novice?
3. **A short piece counts for as much as a long one.** Log the sample's trial over 50 m, as 12.2, 12.0,
   12.0 and 12.2. That 0.2 s, which a thumb on a stopwatch could make, takes Ho Yin from −0.4 and In to
   −1.0 and Reserve, with a range that excludes zero. Should short pieces count for less?
