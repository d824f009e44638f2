# Reviews

## 2027-01-09, at 7fdb9cd

Two bugs, both in the screens. I found no fault in the brief's rules on sessions, groups and sides.

I drove the built page in Chromium with real keys and presses, at 390 and 1280 pixels. I tried double
presses, odd names, distances and dates, two tabs, leaving a half-typed time, full storage, and copies
that were cut short or had impossible strokes. With 300 sessions and 60 paddlers, no step took a second.
Through the rules, I planned and logged 2,567 trials and practices in 500 random seasons, with strokes
and absences. Each was found, had even sides and its strokes in row 1, and had nobody away or on a wrong
side. Each was still offered after its first time, and the book came back the same from a copy.
Nothing was tried on a real phone, or in another browser.

### Bugs

**1. Choosing one stroke with the keyboard can clear the other, with no notice.**

- Input: on the sample, in Squad, name Tsz Hin as Left stroke. Tab to Right stroke, and press Down four
  times to reach Carmen, without opening the list.
- Right answer: Tsz Hin and Carmen, as when Carmen is picked directly. The ticket and README.md only
  clear a stroke who is named as the other, and the coach named Carmen.
- What it did: Left stroke became Nobody as the keys passed Tsz Hin, and that was saved. The race crew
  has Ka Ho in row 1 left, and Tsz Hin in row 3. One Undo gives Nobody and Tsz Hin.
- Typing a name does it too. With Tsz Hin as Right stroke, type `Tom` in Left stroke, and Right stroke
  is Nobody. It takes a stroke who can paddle on either side.

**2. The boat cuts ordinary names short, so that different paddlers look the same.**

- Input: in a new book, add Cheung Ka Ho, Cheung Ka Man, Wong Siu Ming, Wong Siu Man and Cheung Ka Wai.
  Set Seats to fill to 4, and open Effects.
- Right answer: the coach can read who has each seat. The boat is the only place that gives the race
  crew's seats, or a suggestion's whole crew, and the page refuses two paddlers with one name for that
  reason.
- What it did: both rows read "Cheung Ka …" and "Wong Siu …", and a seat has no tooltip. All five are
  under Not tested yet, so nothing on the screen shows which Cheung is the reserve. Next swap's boat
  cuts them the same way, even at 1280 pixels.

### For the owner to decide

README.md or an earlier closing note names each of these limits. I tried them, and they could hurt.

1. **One piece more or less, and a session is no longer "in trips".** Follow case 7 of the strokes
   ticket, and then delete piece 8 or press Add a piece once. The race crew has Nok in row 1 left and
   Ka Ho in row 7 again, which that case was meant to end. README.md doesn't give this limit. Should
   such a session still go by the seats that it began in?
2. **A time that no boat could do is dropped with no notice outside its own row.** Log the sample's trial
   as `2.01`, `2.05`, `2.01` and `2.05`, as one might on a number pad with no colon. They're read as about
   two seconds. Effects and Next swap say nothing, and Next swap offers Log this trial again. Should
   the notice about times that are set aside count these too?
3. **A slip of under 6% can change the crew.** Log the sample's trial as 2:07, 2:05, 2:01 and 2:05, where
   the first was 2:01. Ho Yin goes from −0.4 and In to −1.0 and Reserve, with a range that excludes
   zero. There's no warning. An earlier ticket accepted this.
4. **So can one time from another day.** Add a piece to the sample's session of May 31, and time it as
   2:10. Tsz Hin becomes a reserve, and safe places fall from 8 to 1. The only warning is that
   session's line about its date, as an earlier ticket asked.
5. **4 trips puts tiredness down to the third swap's reserve.** In a new book of P1 to P24, log 4 trips
   with equal paddlers who lose 0.5 s a piece: 2:00, 2:10.5, 2:01, 2:11.5, 2:02, 2:12.5, 2:03 and 2:13.5.
   P3 gets +0.3 and P23 gets −0.3, though both ranges still include zero. With 6 trips and the same
   fade, all eight get 0.0. Should Next swap mention this when 4 trips is chosen?
