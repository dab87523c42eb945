# The Usual for Thirty Years

A café sign with an octopus on it, painted in 100,000 dabs: one for each breakfast that she served
from 1997 to 2026. Her arms are the eight stools, with the years running from shoulder to tip. Her
head is the takeaway hatch, with the years running from chin to crown.

- **Zoom in** with the wheel, a pinch, a double click or the buttons, and drag to move. The dabs
  become plates and cups, with names and dates.
- **Pick a dab**, and all dims but that customer's mornings. The sign reletters itself with their
  usual of that time. The slider leafs through their life, and "Also in" leads to other people's.
- **Never collected** lights the orders that nobody came for.
- **By keyboard**, the arrows, `+`, `-` and `0` move the sign while it has the focus. Enter picks
  the dab in the middle, and Escape lets go.
- The address holds the picked breakfast, so it can be sent to a friend.

The page never tells anyone's story, only what they ordered. Start with Marta Quill, and see who
else was in on the Saturday before her first second coffee.

## Running it

It's written in Stet, whose pages are experimental. It has only been tried in Chromium. It needs
Node 22.15 or later, and its page tests need Chromium.

    stet run --watch    # serves it on port 8080
    stet prove          # proves the claims
    stet test           # runs the tests
    stet release        # writes the site to site/dist

In site/src, cafe/ makes the thirty years from one seed, and sign/ works out where each breakfast
goes and how it looks. Those two have no vars or views. paint/ draws on the canvas, panel/ is what's
beside it, and the files at the top hold the page's state. Changing the cast or the townsfolk
renumbers the breakfasts, so that old links lead to different ones.

## The rules that it keeps

**Nobody sits on two stools at once.**
- Proved: at any minute, the ledger has nobody in two places, and no two people on one stool. It
  accepts a breakfast just when that's in order of time and clashes with no other.
- Checked each time the page opens: the ledger accepts every breakfast that's made up for it.
- Tested: there are exactly 100,000, no two customers share a name, and no name comes twice in a day.

**Every dab is one particular breakfast, and stays put at any zoom.**
- Proved: a finished layout has one place for each breakfast, no two share a place, and looking up a
  place gives its breakfast. That the places dealt out are all different is checked each time the
  page opens.
- Tested: pointing at each of the 100,000 finds it, no plate covers another, and her face and the
  ribbon cover none. The layout never sees the camera, and a page test follows one dab from the
  whole sign to the closest zoom. A digest of every breakfast and its place fails a test if a change
  would break old links.

**Each arm is a stool, the years run from shoulder to tip, and the oldest paint has faded most.**
- Proved: the amount of fading is greater for every day of age.
- Tested: that this makes the paint paler, and, for one dab in seven, that it's on its own seat's
  limb and in order of months, to within two dabs. Within a month, dabs run across a limb by time of
  day, which is what makes a regular's trail thin.

**Regulars have consistent histories, told only through what they ordered and when.**
- Proved: a turn of fortune changes the usual order or seat only if it says so, and nobody asks for
  two breakfasts in a day. The ledger's list of a customer's mornings has all of theirs and no
  others, in order, and so does its list of the uncollected orders.
- Tested: the fourteen hand-written regulars are served just what was written for them. A life's
  chapters, which are read from the ledger alone, hold each morning once, under what was ordered.

**Every count of mornings at a seat agrees with the slips.** A row of a life that was at several
seats gives its total, and then each seat's count. The seat with most mornings comes first. In a tie
it's the lower stool, and the hatch is last.
- Proved: the counts for a row's mornings are exact, name just the seats that were used, and come in
  that order.
- Tested: putting them into words, and that a long line wraps on a phone.

**Zooming, by any means, leaves the pick and the filter as they were.** A double click or double tap
only zooms. So a single click waits 0.38 seconds for a second one, and then picks what was under the
pointer when it was made, unless something else has been chosen since.
- Tested: each way of zooming, on the board, on dabs and on a tag, with and without a pick and the
  filter.

**Tags can be left off, mostly on a small screen.** Each chapter of a life has a tag if there's room
for them all, clear of each other and of the lit dabs. If there isn't, each different order gets its
chance of a tag, at any of its chapters, before any order gets a second. Within that rule, longer
chapters go first. An order can still go without, if there's no room near it. The list always has
every chapter. The tags of "Never collected" follow the same rule.
- Tested: in every life and the filter, at six sizes, no second tag takes the room for another
  order's first. For the fourteen regulars and the filter, no tag covers another, or a lit dab.

All that's drawn or listed is only tested, by page tests that read back words and pixels.

## Stet's parts

It uses the starter's look, icons, tabs, the combobox, extra/gestures, and the zoom rules and buttons
of extra/zoomable. These were left:

- The `Zoomable` view enlarges markup, and this canvas has to be painted afresh at each zoom.
- Tooltips hang on an element, and a dab isn't one.
- Shortcuts would add nothing, since extra/gestures has the keys but for Enter and Escape.
