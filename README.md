# Dragon Boat Trial Book

Twenty paddlers drive a dragon boat, so its time says little about any one of them. This page helps
a coach choose a race crew. You time the boat with different crews aboard, and the page works out
what each paddler adds, with a range of doubt. It then suggests whom to try in whose place next.

The page has no server, and keeps your book in the browser. It's written in Stet, whose pages are
experimental, and it has only been tried in Chromium. To try it, run `stet run --watch`, and open
http://127.0.0.1:8080.

## The words that it uses

- A **piece** is one timed stretch, paddled out or back. A **session** has one practice's pieces.
- A paddler's **effect** is the seconds that they save in a two-minute race, against an ordinary
  paddler. Its **range** should hold the truth nine times in ten.
- The **race crew** is the strongest crew that fits the boat. Each paddler in it is the **holder**
  of a place, and everyone else is a **reserve**.
- A reserve and a holder whose place they could take are **rivals**. Theirs is a **close call** if
  the range of the gap between them includes zero. A place is **safe** if it's in no close call.
- A **swap** puts a reserve in a holder's place. If the two can't paddle on the same side, a
  **crosser**, who can paddle on both, changes sides to make room.
- A **trial** tests one swap in four pieces. A **trip** is a piece out and a piece back with one
  crew.
- The **strokes** are the two paddlers in row 1, whom you may name yourself.

## An example: from a swap to Effects

The first visit shows a sample, which is a made-up season. In it, 8 of the 20 places are safe.

1. **Next swap** says "Try Ivy in place of Ho Yin". Ivy is a reserve, and is 47% likely to be
   faster. Press **Log this trial** to get a session with four pieces.
2. Type these times, and press Enter after each.

   | Piece | Direction | Aboard | Time |
   |-|-|-|-|
   | 1 | Out | Ho Yin | `2:00` |
   | 2 | Back | Ivy | `2:10.5` |
   | 3 | Out | Ivy | `1:59` |
   | 4 | Back | Ho Yin | `2:11.5` |

3. The page compares the pieces that went the same way, and the boat was a second faster with Ivy
   both times. Under "What this session showed", Ivy goes from −0.5 to −0.2, and Ho Yin from −0.4 to
   −0.7.
4. Open **Effects**. Ivy is now In, with a range of −0.7 to +0.4, and Ho Yin is a Reserve, with −1.2
   to −0.2. Now 9 of the 20 places are safe.
5. Go back to **Next swap**, which now says "Try Hei in place of Lok Yi".

## Keeping your own book

Press **Start my own book** to clear the sample.

1. In **Squad**, paste in your paddlers, say which side each can paddle, and name any strokes. You
   can also download a copy of the book here, and open it on another device.
2. Before practice, look at **Next swap**. Name anyone who can't come, and take them off again once
   they can. **One swap** plans a trial, and **4 trips** or **6 trips** plans a whole practice.
3. Afterward, enter the times in the **Log**, as `2:03.4`, `2.03.4` or `123.4`. You can change a
   piece's direction, give it a distance from 1 to 50,000 m, or leave it out if a ferry spoiled it.
   Its Crew button takes the keyboard to its boat, where you press a seat to change who sat there.
4. **Effects** shows each paddler's range and the race crew so far. Press a name for the evidence,
   or **Replay** to watch the season unfold.

## What is proved, and what is only tested

The rules below that are marked **Proved** hold for every book. **All the others are only tested,**
many against a slow, simple version of the rules. In short, it's proved that times are only compared
within a session, that paddlers who can't be told apart are reported together, and that a suggested
crew has even sides, with nobody on a wrong one. The proofs have three limits:

- **They stop at the screens.** It's only tested that a screen draws what the rules work out, and
  passes on your choices and today's date. Nor is it proved that the rules never panic.
- **They don't promise a suggestion, or the best one.** It's only tested that a race crew, a swap
  and a practice are found whenever there is one. None of the arithmetic is proved.
- **A crew's first seating is checked on every call,** that is, each time the page works one out. A
  crew with uneven sides, someone on a wrong side or a stroke out of their seat isn't drawn. If
  that's a practice, One swap is shown instead. The swaps and trips that follow from a seating are
  proved.

### Which times are compared

**Raw times from different sessions are never compared directly,** even if the sessions share a
date. Only *like pieces* are compared. Those are from one session, and have the same direction,
distance and number of paddlers. Slowing down a whole session, or one direction of it, changes no
effect.

A piece *counts* unless it's untimed, left out or set aside, or has an empty boat or an impossible
time. A time is impossible if it means under 0.5 or over 10 meters a second.

- **Proved:** every comparison is of two like pieces, and neither is untimed, left out or set aside.
  Every two like pieces that count are compared, just once.
- **Proved:** the effects, their replay, the odds on a swap, a paddler's plot and what a session
  showed are made from those comparisons and no others. "Faster than piece 1" is one of them, and
  each of the swaps behind an effect is from one session.

The page can't know when a piece was paddled, so it compares whatever you type into one session.
Times from another day belong in a new one. A session from before today that has a time reminds you
of that, with its date. The Log records what happened, so it seats anyone anywhere, and only warns
of uneven sides or a wrong side.

### Far-out times

**A far-out time is set aside until you confirm it.** Two times *agree* if the longer is at most 6%
more than the shorter. Among a session's like pieces that would otherwise count, one is *far out* if
it agrees with fewer than half of the others. So two that disagree are both far out, and a lone
piece never is. All are judged at once, confirmed or not.

A piece that's set aside isn't among a paddler's pieces in Squad. Its row says why, and **That time
is right** confirms it. Next swap and Effects have a notice that links to such times in the whole
book, even during a replay. The notice leaves out an impossible time, such as `2.03` for 2:03, which
only its own row mentions.

- **Proved:** each time that's compared has been confirmed, or agrees with another like piece. No
  time is set aside if it's confirmed, or if every like piece agrees with it.
- **Proved:** the notice counts every time that's set aside, and lists exactly the sessions that
  have one. Entering a different time ends a confirmation, and entering the same time doesn't.

Two times that disagree can still both count. If a piece and the last one like it both count, and
are more than about 6.2% apart, its row asks you to check them.

### Groups

**Paddlers who have always been in or out together are reported as a group,** whose effect is their
average. Missing a whole session doesn't split a group.

- **Proved:** every paddler is in just one group. Two are in different groups exactly when, between
  two pieces that are compared, one of them got in or out and the other didn't do the same.
- **Proved:** Effects names everyone in the squad just once. They're in a row for their whole group
  if they've been swapped, and under "Not tested yet" if they haven't. "What this session showed"
  has one line for each group that the session tested, as the groups stood after it.

A close call can name one member of a group. So wherever the page gives odds, it says if either
rival hasn't been tested yet, or has only been tested in a group, and with whom.

### Suggested crews

The page suggests the close call whose trial would add most to the race crew's expected speed. That
favors rivals who are evenly matched and little tested. If too few are coming to fill the boat and
leave someone ashore, the trial has fewer rows.

The other seats go to the strongest who are coming and fit. In every crew, the race crew included,
people sit near their *usual seat*. That's their last seat, except after a session paddled in trips,
when it's the seat that they began in. With one piece more or less, a session is no longer in trips.

- **Proved:** every crew of a trial or a practice has even sides, with nobody twice, and nobody on a
  side that Squad says they can't paddle. Nobody in it is away or has left the squad.
- **Proved:** just one rival from each swap is aboard, and everyone else in the boat paddles every
  piece. Nobody changes seat but a crosser who's named.
- **Proved:** logging a trial or a practice adds a session with its crews, seat for seat, and
  changes no other session. A trial goes out with the holder, back and out with the reserve, and
  back with the holder. In a practice, each trip's crew goes out and then back, so crews only change
  between trips.
- **Proved:** the list of changes between two crews names exactly those who get out, get in or
  change seat. Following it gives the next crew, and sends nobody to a seat that stays taken.

In the Log, an untimed piece shows the changes from the piece before, going by the crews as they
stand.

### A whole practice

A practice begins with the swap that One swap would show, in a boat of as many rows. Its other swaps
are taken from all the close calls, listed or not, with the most informative first. One is skipped
if it shares a paddler with an earlier swap, or if those who are coming couldn't then fill the rows.
With fewer swaps than the table has room for, the page says so, and keeps every trip. With no swap
at all, it doesn't offer the choice of trips.

| The reserve paddles these trips, and the holder the rest | Of 4 | Of 6 |
|-|-|-|
| First swap | 2, 3 | 2, 3, 5 |
| Second | 2, 4 | 2, 4, 5 |
| Third | 3, 4 | 2, 3, 4 |
| Fourth | | 3, 4, 5 |

Two rivals share one seat, unless they need a crosser. **Log this practice** adds all 8 or 12
pieces, with a note that names the swaps. The page doesn't say what a practice will narrow a range
to.

- **Proved:** no two swaps share a rival or a crosser.
- **Proved:** once every piece of a practice counts, each of its rivals has been told apart from
  everyone else, though their call may still be close. That takes a session that still has just the
  pieces that were logged, with the same order, directions and crews, and all over one distance.

### Strokes

In Squad, **Left stroke** and **Right stroke** are each a paddler who can paddle on that side, or
Nobody. A stroke keeps their seat whatever their effect, even during a replay, and never crosses
over. That can leave fewer close calls, fewer rows, or no crew at all if nobody else can paddle on
the other side. If a stroke can't come, Next swap fills their seat like any other.

A stroke stays named through a change of name, an absence, or a change of side that still fits.
Their seat goes to Nobody if you name them as the other stroke, or remove them from the squad. It
also does if you change their side to the opposite one, and a notice then offers to undo that.

- **Proved:** each stroke has their side of row 1 in the race crew, and in every crew of a trial or
  a practice unless they're away. No close call is about a stroke.
- **Proved:** a side has one stroke at most, who is in the squad and can paddle there. A book is
  checked for that as it's opened. Bringing someone back to the squad changes neither stroke.
- **Proved:** naming a stroke changes no effect, no group, and nothing in the book but who the
  strokes are.

### Coming back to a plan

A *plan* is a trial or a practice that you've logged. Next swap offers **Enter the times** for a
session that has just the suggestion's pieces, with some still to time. Otherwise it offers to log a
new plan, and the old one stays in the Log.

A plan with no times changes no suggestion or seat, and waits for as long as you like. **Enter the
times** moves it to today, with a notice, so change the date back if you're writing up an earlier
day. Once a plan has a time, it's only offered on its own date, beside **Start a new session** for a
second practice. A page that's left open overnight goes by the new date. The suggestion moves on as
times come in, so finish a practice from the Log.

- **Proved:** the session that's offered has the suggestion's crews, seat for seat, and has no time
  unless it's dated today. An untouched plan with those crews is always enough for one to be
  offered.
- **Proved:** that button leads to a session that's dated today and has those crews, and changes no
  session that has a time. This assumes that no two sessions share an id. A new session is proved to
  get a new one, and a copy is checked as it's opened.

### Saving and undoing

Changes are saved at once, and the last fifty can be undone until you reload the page or another tab
changes the book. The strokes, the choice of One swap or trips, and confirmed times are all part of
the book, so they're saved, undone and copied with it. A new book, the sample, or a book from before
they existed starts with no strokes, on One swap, with nothing confirmed.

- What you type is saved however you leave the field, even by Back or by closing the tab. Names that
  you haven't added yet are kept too. Text that can't be read never replaces a saved value.
- When you type a date, or choose by keys from a closed list, only the value that you end on is
  saved. That happens on Enter or on leaving the field, and takes one Undo. A pick from an open list
  or the calendar is saved at once. A refused date gets a notice, and goes back to the saved one.
- A press after typing does what it would have done after Enter, even if saving moves the button.
- The page asks before it replaces a book, unless that's empty, or is the sample with nothing
  changed.
- A saved book that can't be read is kept, and you can download it from Squad.

### Names

A name that's in the book already is refused, whatever its case, and whatever the number or kind of
its spaces. An older book or copy with two names that differ only in their spaces still opens, and
either paddler can be renamed or removed.

A name of up to 25 letters and spaces reads in full in Squad's list, on a screen of 320 pixels or
more. A longer one may be cut there, as may one that's all in capitals or has over 14 Chinese
characters. A boat wraps a name of any length, but a piece's Crew button is one line, and may be
cut.

## How far to trust the figures

The effects come from a Bayesian regression on the ratios of compared times. It assumes that effects
add up, don't depend on the seat or the size of the boat, don't change over the season, and differ
by about 0.6 s from one paddler to the next. It learns from the log how much luck is in a time, and
how much a crew fades from piece to piece. It's tested against sums done separately, the textbook's
regression, and simulated seasons, in which the ranges hold. It hasn't been tried on a real crew's
times, and the page gives no warning of these limits:

- **A small slip still counts.** 6% of 2:00 is 7.2 s, so 2:07 for 2:01 gets through.
- **A whole practice may put tiredness down to a paddler.** A trial's order cancels a steady fade,
  but in trips one rival may get the fresher crew. The fade is only estimated, and is taken to be
  steady.
- **A tide that changes during a session may be put down to a paddler.** Even in a trial, a building
  tide favors the same one both ways. A drift of 0.5 s a piece can change the race crew.
- **A very large gap is partly taken for luck.** In a new book, winning a trial by 3 s each way
  gives an effect of +0.9, and winning by 7 s gives only +0.4.
- **A short piece counts for as much as a long one.** Over 50 m, 0.2 s on the stopwatch can change
  the race crew.

## Known faults

- If a group's evidence is open when a replay splits the group, it opens by itself in the next
  replay.
- A piece's distance is cut short on a touch screen of 320 pixels.
- A distance that's out of range gets only "This isn't valid", and a wholly blanked date goes back
  with no notice.
- Dragging a piece by finger doesn't first save a half-entered time.

## The code

    stet test       # runs the tests, some of which need Chromium
    stet prove      # proves the claims
    stet release    # writes the site to site/dist, to serve from any folder

site/src/rules has the rules and their claims. Start with `outlook.stet`, which ties them together.
To choose a crew, `turnout.stet` ranks those who are coming, `filling.stet` takes those who fit, and
`seating.stet` seats them. `trial.stet` proposes a trial, `planner.stet` proposes a practice, and
`plan.stet` takes either into the log. site/src/views has the screens, `store.stet` saves the book,
and `typing.stet` says when a field is saved. The tests share their helpers in
`rules/fixtures.tests` and `visits.tests`.

The page uses Stet's look, data table, sortable list, undo, file button, icons, dialogs, menus,
toasts, tooltips, shortcuts and MultiSelect. It leaves out these parts:

- It has no tabs, since each screen is a link that Back should return from. The choice of what to
  plan is a saved setting, so it's a row of buttons like the page's other choices.
- The strokes are plain selects and not comboboxes, since each is one name from a short list.
- The seats are menus and not a sortable list, which would shift everyone between two who trade
  places.
- Names that are waiting to be added are in a storage slot and not a draft, as there's nothing to
  send.
