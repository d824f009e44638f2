# Dragon Boat Trial Book

Twenty paddlers drive a dragon boat, so its time says little about any one of them. This page is a
coach's log of timed pieces with changing crews. It builds up each paddler's effect with a range of
doubt, and suggests the swap that would best settle a close selection.

It has no server, and keeps the book in the browser. It's written in Stet, whose pages are
experimental, and it has only been tried in Chromium.

    stet run --watch    # serves it at http://127.0.0.1:8080
    stet test           # runs the tests, some of which need Chromium
    stet prove          # proves the claims
    stet release        # writes the site to site/dist, to serve from any folder

## Using it

The first visit shows a made-up season. Press **Start my own book** to clear it.

1. **Squad.** Paste in your paddlers, say which side each can paddle, and name your strokes. You can
   download the book here, and open it on another device.
2. **Next swap** says whom to try in whose place, and draws both crews. Name anyone who can't come,
   and take them off again once they can. **Log this trial** sets up four pieces that only need times.
   Choose **4 trips** or **6 trips** in place of **One swap** to plan a whole practice.
3. **Log.** Enter each piece's direction, distance and time, as `2:03.4`, `2.03.4` or `123.4`. A piece's
   Crew button takes the keyboard to its boat, where you press a seat to change who sat there. A piece
   that a ferry spoiled can be left out. A piece with no time says how its crew differs from the piece
   before, going by the crews as they stand.
4. **Effects** shows each paddler's range and the race crew so far. Press a name for the evidence,
   or **Replay** to watch the season unfold.

Changes are saved at once, and the last fifty can be undone until the page is reloaded or another
tab changes the book. These are tested, and not proved:

- What's typed in a field is saved on leaving it in any way, including Back and closing the tab. Names
  that haven't been added yet are kept too. Text that doesn't read never replaces a saved value.
- **Only the value that you end on can change the book.** A date that you type, or a choice that you
  reach by keys without opening its list, is saved when you press Enter or leave the field, and takes
  one Undo. A pick from an open list or the calendar is saved at once. A date that's refused gets a
  notice, and the field goes back to the saved one.
- A press after typing does what it would have done after Enter, even if saving moves the button.
- The page asks before it replaces a book, unless that's empty or the untouched sample.
- A saved book that can't be read is set aside, and can be downloaded from Squad.
- A name that's in the book already is refused, whatever its case, and whatever the number or kind of
  spaces between its words. An older book or copy in which two names differ only in their spaces still
  opens, with both paddlers, and either can be renamed or removed.
- **A name of up to 25 letters and spaces reads in full** in Squad's list, on a screen of 320 pixels or
  more. A longer one may be cut there, as may one that's all in capitals or has over 14 Chinese
  characters. A boat wraps a name of any length. A piece's Crew button is one line, and may be cut.

## Naming your strokes

In Squad, under The race, **Left stroke** and **Right stroke** are each a paddler from the squad, or
Nobody. New books, older books and the sample start with Nobody. The choice is part of the book: it's
saved, goes into a copy and can be undone.

- A stroke has that seat in row 1 of the race crew, whatever their effect, even during a replay. The
  other seats go to the strongest who fit. A stroke is in no close call, so their place is safe.
- They have that seat in One swap and in every trip, so they never cross over, even if they can paddle
  on either side. That can leave fewer close calls, or fewer rows, or no crew if nobody else can paddle
  on the other side.
- If they can't come, Next swap fills the seat like any other, and the race crew keeps them.
- Naming one stroke as the other leaves Nobody in their first seat. So does removing a stroke from the
  squad, even if they're brought back.
- Nobody is put on a side they can't paddle, so each list has only those who can paddle on that side.
  Changing a stroke's side to the opposite one leaves Nobody, with a notice that offers to undo it.
- The Log still seats anyone anywhere.

## Planning a whole practice

A trip is a piece out and a piece back with one crew, so crews only change at the pontoon. The choice
of One swap, 4 trips or 6 trips is part of the book: it's saved, goes into a copy and can be undone.
So a sample in which it's been changed is no longer untouched. New and older books start on One swap.
With no swap to suggest, the choice isn't shown.

- The first swap is the one that One swap would show, and the boat has as many rows as that trial's.
- The rest are taken from all the close calls, listed or not, by worth. One is skipped if it shares a
  paddler with a swap that's been taken, or if those who are coming couldn't then fill the rows.
- 4 trips has room for three swaps, and 6 trips for four. With fewer, the page says so, and keeps
  every trip.
- A pair shares one seat. If they can't paddle on the same side, they have a crosser of their own, who
  paddles every trip. The other seats go to the strongest who are coming and fit, near where they
  usually sit. That's their last seat, except after a session paddled in trips, when it's the seat
  that they began in. One swap and the race crew go by the same seats. **One piece more or less ends a
  session's being in trips,** so after you add or delete one, everyone goes by their last seat again.

| The reserve paddles these trips, and the holder the rest | Of 4 | Of 6 |
|-|-|-|
| First swap | 2, 3 | 2, 3, 5 |
| Second | 2, 4 | 2, 4, 5 |
| Third | 3, 4 | 2, 3, 4 |
| Fourth | | 3, 4, 5 |

**Log this practice** adds one session with all 8 or 12 pieces, and a note that names the swaps.

**This order doesn't cancel tiredness,** as One swap's four pieces do. One of a pair may get the
fresher crew. The reckoning only estimates how much a crew fades, and takes that to be steady, so
some tiredness may be put down to a paddler. The page doesn't say what a practice will narrow a range to.

## The rules that it keeps

The proofs below share three limits:

- **They stop at the screens.** It's only tested that a screen draws what the rules work out, and
  passes on what you chose and today's date. REVIEWS.md lists the faults that are known there.
- **They don't promise a suggestion, or the best one.** It's only tested that a race crew, a swap and a
  practice are found whenever there is one, that the swaps are those worth most, and that the other
  seats go to the strongest who fit. Many of those tests compare with a slow, simple version of the rules.
- **A crew's first seating is checked on every call,** that is, each time the page works one out. A
  crew with uneven sides, someone on a wrong side or a stroke out of their seat fails the check, and
  isn't drawn. If that's a practice, One swap is shown instead. Given a seating that has passed, the
  swaps and trips that follow from it are proved.

**Raw times from different sessions are never compared directly.** Only *like pieces* are compared.
Those are from one session, and have the same direction, distance and number of paddlers. Two sessions
on one date are still two sessions. A piece *counts* unless it's untimed, left out or set aside, or has
an empty boat or a time that no boat could do.

- Proved: every comparison is of two like pieces, and neither is untimed, left out or set aside. Every
  two like pieces that count are compared, just once.
- Proved: the effects, their replay, the odds on a swap, a paddler's plot and what a session showed are
  made from those comparisons and no others. "Faster than piece 1" is one of those comparisons, and
  each of the swaps behind an effect is from one session.
- Only tested: the arithmetic, that just the impossible times and empty boats are dropped, that the race
  crew goes by the effects, and that slowing down a whole session, or one direction of it, changes none.
- The page can't know when a piece was paddled, so it never asks or refuses, and whatever is typed
  into one session is compared. Times from any other day belong in a new session. A session that's
  dated before today and has a time says so above its pieces, with its date. That's only tested.

**A far-out time is set aside until you confirm it.** Two times agree if the longer is at most 6% more
than the shorter. Among a session's like pieces that would otherwise count, one is far out if it
agrees with fewer than half of the others. So two that disagree are both far out, and a piece with no
like piece never is. They're all judged at once, confirmed or not, and by their own session alone.

**A smaller slip still counts.** The limit of 6% is 7.2 s on a time of 2:00, so 2:07 for 2:01 gets through.

A piece that's set aside is in no comparison, tells no group apart, and isn't among a paddler's pieces
in Squad. Its row says why, and **That time is right** makes it count until its time is changed. That's
saved, goes into a copy, and can be undone. Older books and copies open with nothing confirmed. Next
swap and Effects say how many times in the whole book are set aside, even during a replay, and link to
each session that has one. **That notice leaves out a time that no boat could do,** such as `2.03` typed
for 2:03. Only its own row says that it isn't counted.

- Proved: a time that's set aside is in no comparison. Each time that is compared has been confirmed,
  or agrees with another like piece in its session. No time is set aside if it's confirmed, or if
  every like piece agrees with it.
- Proved: the notice counts every time that's set aside, and lists exactly the sessions that have one.
  Entering a different time ends a confirmation, and entering the same time doesn't.
- Only tested: the rule of "fewer than half", and that a confirmation is saved.

**Paddlers who have always been in or out together are reported as a group.** The page goes a little
further, and keeps them together until a comparison has told them apart. So missing a whole session
doesn't split a group. Everyone who has never been swapped is in one group, "Not tested yet".

- Proved: every paddler is in just one group, and those who have always been together are in the same
  one. Two are in different groups exactly when, between two pieces that are compared, one of them
  got in or out and the other didn't do the same.
- Proved: Effects names everyone in the squad just once. They're in a row for their whole group if
  they've been swapped, and under "Not tested yet" if they haven't. "What this session showed" has one
  line for each group that the session tested, as the groups stood after it.
- Only tested: the order of the rows, who is marked as in the race crew, and whose place is safe.
- A selection is between two people, so a close call can name one member of a group. Wherever the
  page gives odds, it says if either rival has only been tested in a group, and with whom, or hasn't
  been tested yet. That's only tested.

**A suggested swap keeps both sides equally filled, and puts nobody on a side they can't paddle.**
Its two *rivals* are a reserve and the holder of a place. If they paddle on opposite sides, a *crosser*
who can paddle on both changes sides to make room.

- Proved: both crews of a suggestion have even sides, with nobody twice and nobody on a side that Squad
  says they can't paddle. Nobody in them is away or has left. They differ by just the two rivals, and
  everyone else keeps their seat, apart from the crosser who's named.
- Proved: logging a trial adds a session with those two crews, seat for seat, and changes no other
  session. Its four pieces are out with the holder, back with the reserve, out with the reserve, and
  back with the holder.
- The log itself takes uneven sides or a wrong side, with a warning, since it records what happened.

**Every trip of a practice keeps those rules too. Crews change only between trips, and nobody changes
seat but a named crosser.**

- Proved: every trip has even sides, with nobody twice, on a wrong side, away or gone from the squad.
  Just one rival from each swap is aboard, and everyone else in the boat paddles every trip. Only a
  swap's crosser ever changes seat, and no two swaps share a rival or a crosser.
- Proved: logging a practice adds a session in which each trip's crew goes out and then back, seat for
  seat, and changes no other session.
- Proved: the list of changes between two crews names exactly those who get out, get in or change seat.
  Following it gives the next crew, and sends nobody to a seat that stays taken.
- Only tested: the number of rows, that the trips follow the table above, and that people sit near
  their usual seats.

**Once every piece of a practice counts, each paddler in its swaps has been told apart from everyone
else.** So each has a row of their own in Effects, though their call may still be close.

- Proved, whatever else is in the log, if the session still has just the plan's pieces, with the same
  order, directions and crews, and all over one distance. That's how they're logged.

**A named stroke who's coming has their seat in every crew that Next swap draws.**

- Proved: each stroke has their side of row 1 in the race crew, and in both crews of One swap and in
  every trip unless they're away. No close call is about a stroke.
- Proved: a side has one stroke at most, who is in the squad and can paddle there. A saved book or a
  copy is checked for that as it's opened. Bringing someone back changes neither stroke.
- Only tested: that a stroke stays named through a change of name, an absence or a change of side that
  still fits, and keeps their seat during a replay.

**Naming a stroke changes no effect, no group and no logged piece.**

- Proved, for any book. It changes nothing in the book but who the strokes are.

**A suggestion never leads to other crews, or to another day's times.** Next swap offers **Enter the
times** only for a session that has just the pieces that it draws, with some still to time. A plan
with no times waits for as long as you like, and that button moves it to today, with a notice. If
you're writing up an earlier day, change the date back. Once a plan has a time, it's only offered on
its own date, beside **Start a new session** for a second practice.
Otherwise you get **Log this trial** or **Log this practice** again. The old plan stays in the Log, for
its own day's times only. The suggestion moves on as times come in, so finish a practice from the Log.

- Proved: the session that's offered has the suggestion's crews, seat for seat, and has no time unless
  it's dated today. If the Log has an untouched plan with those crews, **Enter the times** is offered.
- Proved: that button leads to a session that's dated today and has those crews, and changes no session
  that has a time. This assumes that no two sessions share an id. A new session is proved to get a new
  one, and a copy is checked as it's opened.
- Only tested: that today's half-timed plan is offered, that a page left open overnight goes by the new
  date, and that logging trials changes no suggestion or seat until one of them has a time.

## How it reckons

None of this arithmetic is proved. It's tested against sums done separately, against the textbook
form of the regression, and on simulated seasons. It hasn't been tried on a real crew's times.

- **An effect** is the seconds that a paddler saves in a two-minute race, against an ordinary one. It
  comes from a Bayesian regression on the ratios of compared times. A group's is its members' average.
  A paddler has one effect, whatever the boat's size.
- **The range** should hold the truth nine times in ten, as it does in simulation. It assumes that
  effects add up, don't depend on the seat or the size of the boat, don't change over the season, and
  differ by about 0.6 s from one paddler to the next. The luck in a time, and how much a crew fades
  from piece to piece, are learned from the log.
- **A call is close** if a reserve could take someone's place, and the range of the gap between them
  includes zero. A place is safe if it's in no close call.
- **The most informative swap** is the close call whose trial would add most to the race crew's
  expected speed. That favors pairs who are both evenly matched and little tested. If too few are
  coming to fill the boat and leave someone ashore, the trial has fewer rows.
- A time that means under 0.5 or over 10 meters a second is taken for a slip, and isn't counted. If
  a piece and the last one like it both count, a gap of more than about 6% is still pointed out.

The reckoning has three more limits, and the page gives no warning of them:

- **A tide that changes during a session may be put down to a paddler.** One swap's order cancels
  tiredness, but a building tide favors the same paddler both ways. A drift of 0.5 s a piece can change
  the race crew.
- **A very large gap is partly taken for luck, so a bigger win can give a smaller effect.** In a new
  book, winning a trial by 3 s each way gives +0.9, and winning by 7 s gives +0.4.
- **A short piece counts for as much as a long one.** Over 50 m, 0.2 s on the stopwatch can change the
  race crew.

## The code

site/src/rules has the rules and their claims, with no vars or views. `outlook.stet` ties them
together, and is the place to start. `planner.stet` proposes a whole practice, and `practice.stet` has
its rules. `plan.stet` takes a trial or a practice into the log, and `far_out.stet` sets times aside.
site/src/views has the screens, `store.stet` saves the book, and `typing.stet` decides when a field is
saved, for any field that has an id. Page tests drive each screen and read back its figures and drawings.
Nothing about a view is proved, and nor is it proved that the rules never panic.

The page uses Stet's look, data table, sortable list, undo, file button, icons, dialogs, menus,
toasts, tooltips, shortcuts and MultiSelect. It leaves out tabs, since each screen is a link that Back
should return from. The choice of what to plan is a saved setting, so it's a row of buttons, like the
other choices on the page. The strokes are plain selects, like Seats to fill beside them, and not
comboboxes, since each is one name from a short list. The seats are menus and not a sortable list,
since a paddler trades places with one other, where a sortable list would shift everyone in between.
The names that are waiting to be added are in a storage slot and not a draft, since they're one text
with nothing to send.
