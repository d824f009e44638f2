# Dragon Boat Trial Book

Twenty paddlers drive a dragon boat, so its time says little about any one of them. This page is a
coach's log of timed pieces with changing crews. It builds up each paddler's effect with a range of
doubt, and suggests the swap that would best settle a close selection.

It has no server, and keeps the book in the browser. It's written in Stet, whose pages are
experimental, and it has only been tried in Chromium.

    stet run --watch    # serves it at http://127.0.0.1:8080
    stet test           # runs the tests, some of which need Chromium
    stet prove          # proves the claims
    stet release        # writes the site to site/dist, to serve from any folder

## Using it

The first visit shows a made-up season. Press **Start my own book** to clear it.

1. **Squad.** Paste in your paddlers, and say which side each can paddle. You can download the book
   here, and open it on another device.
2. **Next swap** says whom to try in whose place, and draws both crews. Name anyone who can't come,
   and take them off again once they can. **Log this trial** sets up four pieces that only need times.
3. **Log.** Enter each piece's direction, distance and time, as `2:03.4`, `2.03.4` or `123.4`. Press a
   seat to change who sat there. A piece that a ferry spoiled can be left out.
4. **Effects** shows each paddler's range and the race crew so far. Press a name for the evidence,
   or **Replay** to watch the season unfold.

Changes are saved at once, and the last fifty can be undone until the page is reloaded.

## The rules that it keeps

**Raw times from different sessions are never compared directly.** Two pieces are compared only if
they're from one session, and have the same direction, distance and number of paddlers.

- Proved: both pieces of every comparison are from one session and alike in those ways, and neither
  is untimed or left out.
- Only tested: that every such pair is compared, and that slowing down a whole session, or one
  direction of it, changes no effect.

**Paddlers who have always been in or out together are reported as a group.** The page goes a little
further, and keeps them together until a comparison has told them apart. So missing a whole session
doesn't split a group. Everyone who has never been swapped is in one group, "Not tested yet".

- Proved: every paddler is in just one group, those who have always been together are in the same
  one, and each finding that's worked out for the Effects table is for a whole group.
- Only tested: that a swap does split a group, and what the screens draw.
- A selection is between two people, so a close call can name one member of a group. The suggestion
  then says that they've only been tested together.

**A suggested swap keeps both sides equally filled, and puts nobody on a side they can't paddle.**
If the two rivals paddle on opposite sides, someone who can paddle on both crosses over.

- Proved: both crews of a suggestion are even, with nobody twice and nobody on a wrong side, going
  by the sides in the book. Nobody in them is away or has left, and they differ by just the two
  rivals. The swap is proved outright. The seating that it starts from is checked on every call, and
  isn't suggested if it fails.
- Only tested: that a suggestion is found when there is one, that the race crew is the strongest
  that fits, how the swaps are ranked, and drawing the crews or copying them into the log.
- The log itself takes uneven sides or a wrong side, with a warning, since it records what happened.

## How it reckons

None of this arithmetic is proved. It's tested against sums done separately, against the textbook
form of the regression, and on simulated seasons. It hasn't been tried on a real crew's times.

- **An effect** is the seconds that a paddler saves in a two-minute race, against an ordinary one. It
  comes from a Bayesian regression on the ratios of compared times. A group's is its members' average.
- **The range** should hold the truth nine times in ten, as it does in simulation. It assumes that
  effects add up, don't depend on the seat or change over the season, and differ by about 0.6 s from
  one paddler to the next. The luck in a time, and how much a crew fades from piece to piece, are
  learned from the log.
- **A call is close** if a reserve could take someone's place, and the range of the gap between them
  includes zero. A place is safe if it's in no close call.
- **The most informative swap** is the close call whose trial would add most to the race crew's
  expected speed. That favors pairs who are both evenly matched and little tested. If too few are
  coming to fill the boat and leave someone ashore, the trial has fewer rows.
- A time that means under 0.5 or over 10 meters a second is taken for a slip, and isn't counted. A
  gap of over 6% between two like pieces is pointed out, but counted.

## The code

site/src/rules has the rules and their claims, with no vars or views. `outlook.stet` ties them
together, and is the place to start. site/src/views has the screens, and `store.stet` saves the book.
Page tests drive each screen and read back its figures and drawings. Nothing about a view is proved.

The page uses Stet's look, data table, sortable list, undo, file button, icons, dialogs, menus,
toasts, tooltips, shortcuts and MultiSelect. It leaves out tabs, since each screen is a link that Back
should return from. The seats are menus and not a sortable list, since a paddler trades places with
one other, where a sortable list would shift everyone in between.
