# The Usual for Thirty Years

This page is for reading the lives of a café's customers from nothing but their breakfasts. It shows
a sign with an octopus on it, painted in 100,000 dabs: one for each breakfast that she served from
1997 to 2026. Her arms are the eight stools, with the years running from shoulder to tip. Her head is
the takeaway hatch, with the years running from chin to crown. The page never tells anyone's story,
only what they ordered.

## Running it

The page is written in Stet, whose pages are experimental. It needs Stet, and Node 22.15 or later.
Run this in the project's top folder:

    stet run --watch

Then open <http://127.0.0.1:8080/?breakfast=21>. The sign dims, except for a line of dabs along one
arm and a few on her head, and reletters itself to say "Marta's usual" and "one coffee". The panel
beside it is headed "Marta Quill", and shows breakfast No. 21, from Saturday 4 January 1997.

Choose the first "Two coffees" in the list below that, and press the arrow to the left of the slider.
That's the Saturday before her first second coffee, and "Also in" says that Tomas was there.

## Using it

- **Zoom in** with the wheel, a pinch, a double click or the buttons, and drag to move. The dabs
  become plates and cups, with names and dates.
- **Pick a dab**, and all dims but that customer's mornings. The sign reletters itself with their
  usual of that time. The slider leafs through their life, and "Also in" leads to other people's.
- **Choose someone** under "Often in with", and both lives are lit side by side, with their mornings
  together standing out.
- **Choose "Never collected"** to light the orders that nobody came for. This is called the filter.
- **Use the arrow keys, `+`, `-` and `0`** to move the sign while it has the focus. Enter picks the
  dab nearest the middle, which close up can be out of view. If no dab is near the middle, Enter lets
  go of the pick, as Escape does.
- **Send the address** to a friend, since it holds the picked breakfast and any pair.

## The words that it uses

- The **ledger** is the list of all the breakfasts, and a **slip** is the card in the panel that
  shows one of them.
- A **life** is all of one customer's mornings, and a **pair** is two lives shown together.
- A **chapter** is a period of a life with one usual order. The panel lists a life in **rows**. Those
  under "The usual" are its chapters. Those under "Except" hold the odd mornings, and aren't chapters.
- A **stretch** is a period in which she kept making an order that nobody came for.
- A **spotlight** is the list of dabs to light, and a **trail** is the line that one customer's lit
  dabs make across the sign.
- A **tag** is a small label that's tied to a lit dab by a string. It shows a chapter's order and
  years, or with the filter, a stretch's order and whose it was.
- A **mat** is what a dab becomes close up: a place mat with the dishes, a name and a date.

## Working on it

    stet prove             # proves the claims
    stet test --scripts    # runs the tests, which need Chromium
    stet release           # writes the site to site/dist

The scripts in test/ drive Chromium themselves, since a page test can't reset the graphics, force
colors or enlarge the text. When they're run as root, they start Chromium without its sandbox. To run
just one, build the site with `stet build --dev`, and then run, say,
`SITE=site/tmp/site test/slip.mjs`.

In site/src, cafe/ makes the thirty years from one seed, and sign/ works out where each breakfast
goes and how it looks. Those two have no vars or views. paint/ draws on the canvas, stage/ handles
what's done to the canvas, panel/ is what's beside it, and the files at the top hold the page's state.
Tests sit beside the code that they test, and share helpers.tests, cafe/made_up.tests and
sign/laid_out.tests. Changing the cast or the townsfolk renumbers the breakfasts, so that old links
lead to different ones.

## What is proved, tested and not tried

**The proofs** cover who can sit where, that each breakfast has a place of its own on the sign, which
mornings are in a life's rows and a pair's, which dabs are lit, that tags keep clear, and what a click
or a zoom may change. They stop at the values that the canvas and the panel are given, so no proof
says what's drawn or listed.

**Only tests** cover the rest, such as the words, the pixels, the layout, the focus and the links.
Page tests read back samples of those. Each rule below says which of its parts are proved, and which
are only tested.

**Some things weren't tried at all.** The page has only been run in Chromium, and only in the test
machine's font, which isn't the Georgia that it asks for. Phones, high contrast and the graphics card
were all imitated, so no real phone, system theme or graphics driver was tried. No test uses a pen.

## The rules that it keeps

### The breakfasts and the customers

**Nobody sits on two stools at once.** A breakfast takes twenty minutes.
- It's proved that at any minute, the ledger has nobody in two places, and no two people on one stool.
  It accepts a breakfast just when that's in order of time and clashes with no other.
- Each time the page opens, it checks that the ledger accepts every breakfast that's made up for it.
- It's tested that there are exactly 100,000, no two customers share a name, and no name comes twice
  in a day.

**Regulars have consistent histories, told only through what they ordered and when.**
- It's proved that a turn of fortune changes just what it names in someone's habit: the days, the
  order, the seat, or whether they collect. Coming back also means that they collect again. Nobody
  asks for two breakfasts in a day, and seating a morning drops nobody and changes no order. The lists
  of a customer's mornings, and of the uncollected orders, are exact and in order.
- It's tested against a slow model that someone's breakfasts follow their habit, and that each turn
  takes effect on its day. The fourteen hand-written regulars are served just what was written for them.

**She calls each customer by one name, normally their first, and never calls two people the same on
one day.** That name is in the headline, on their plates, on the tags of "Never collected" and under
"Also in". Everything else has the full name. The Gull stays "The Gull".

A plate has only a name and a date, so two called "Priya" would be one person on two stools. Where
namesakes were ever served on the same day, whoever has more mornings keeps the first name, or in a
tie, whoever came first. The other adds an initial, as in "Priya E", or goes by their full name if
someone that they give way to has that initial too. Namesakes who never shared a day can be called
the same, even if they came in the same weeks, as Gil Cruz and Gil Fenn did. If they're made a pair,
its headline gives both an initial, or failing that, full names. So 461 of the 2,532 customers have
an initial, 23 visitors go by their full names, and 91% of the plates have just a first name.
- It's proved that two people with different full names are given different names for a pair's
  headline, and keep their usual ones if those differ. The rest of this rule is only tested.
- It's tested that no name comes twice in a day on the 100,000 plates. The cast's names are checked
  against a list, and everyone else's against a slow comparison of their days. Samples are read back
  from the headline and "Also in". A plate's name is only measured, and the tags' words are read before
  they're painted.

### The sign

**Every dab is one particular breakfast, and stays put at any zoom. Each arm is a stool, and the years
run from shoulder to tip.** Within a month, dabs run across a limb by time of day, which is what makes
a regular's trail thin.
- It's proved that each breakfast has one place on her, no two share a place, and looking up a place
  gives its breakfast, so long as every limb has room for its breakfasts. Given a list of each limb's
  places and their distances, each breakfast gets a place on its own seat's limb. A later month is
  never nearer the shoulder, and within a month, a later hour is never further left.
- Each time the page opens, it checks that every limb has room.
- It's tested that those lists are right. Each of the 100,000 is measured against its limb's curve,
  and is on that limb, about as far along as listed, and in order of months to within two dabs.
  Pointing at each finds it, no plate covers another, and her face and the ribbon cover none. The
  layout never sees the camera, and a page test follows one dab from the whole sign to the closest
  zoom. A digest of every breakfast and its place fails a test if a change would break old links.

**The oldest paint has faded most.**
- It's proved that a dab on a limb would be paler if the same breakfast had been served earlier, though
  a screen may not show a small difference. That doesn't compare two different dabs, so an old kipper
  may still be darker than new porridge.
- It's tested that every dab is near enough to its limb's middle for that proof to apply, and that
  each limb has plainly faded more for each five years. Close up, an old dab and a new one have just
  those colors on the canvas.

**Names are large and easy to read, even on dimmed plates.** The headline grows to use its room, up to
the height of "The Usual". A plate's name is as large as fits inside its mat, clear of the dishes and
the date. The dishes slide up out of its way before it appears.
- Tests measure one pair's headline against "The Usual", the ink on a few lit plates, and the contrast
  of one dimmed plate's words.

**Close up, a caption says where you are.** It has the seat, month and year of the breakfast that's
nearest the middle, if any of its mat is in view.
- Tests read the caption on an arm, her head and the board.

**A pick lights that customer's mornings, a pair lights both customers', and the filter lights the
uncollected orders. Nothing else is lit.** In a pair, mornings together are pale in both trails, with a
glow from afar and a hem close up. Uncollected orders look as they do alone.
- It's proved that each of those three spotlights has all of those breakfasts and no others, and that
  a pair's marks just their mornings together to stand out.
- It's tested that the page uses the right spotlight, after every event of every page test. One life
  is read back from the canvas row by row, and some mats close up. Samples of a pair's colors are read
  back from afar and close up.

**No tag covers another, or a lit dab. So tags can be left off, mostly on a small screen.** Each
chapter of a life has a tag if there's room for them all. If there isn't, each different order gets
its chance of a tag, at any of its chapters, before any order gets a second. Within that rule, longer
chapters go first. An order can still go without, if there's no room near it, but the panel always
lists every chapter.

That's settled while the whole sign shows. Zooming in spreads the dabs out, and a tag that would be
in the way moves to the nearest clear place. If there's none, they're all placed afresh, so zooming may
take away an order's only tag for a while. They all go at 4.5 times the size.

The tags of "Never collected" follow the same rules. So do a pair's, where each person's orders count
separately, and each person gets their chance of one tag before either gets a second. A pair's tag has
its owner's color, or if it's for uncollected orders, a band of it.
- It's proved that at any size and zoom, the place that's chosen for a tag and its rim is clear of
  other tags and of every lit dab. That doesn't cover the strings or a dab's glow, or say that any tag
  is placed.
- It's tested that at seven sizes, every customer has a tag, and none is on her face or the lettering
  while the whole sign shows. In every life and the filter, no second tag takes the room for another
  order's first. At those sizes and five zooms, no order loses its last tag, though at others one can.
  Pairs of the hand-written regulars, with each other and with those on their lists, are tried at the
  seven sizes too. Both have a tag, except that on the smallest phone there's no room for Samuel's
  beside Marta's. The headline's ends hang lowest, so its letters are measured against the tags of
  every life, the filter and each pair of those regulars. Marta's tags are found on the canvas at four
  times the size, and are gone at eight.

### One life

**A life's rows hold each of its mornings once, under what was ordered.** Three things end a chapter
and begin the next.

1. The order changes, or a stretch begins or ends. But if the very next morning is like the chapter's
   again, the odd one goes under "Except", and the chapter goes on.
2. The customer takes a new seat eight times running. The new chapter begins with the first of those.
3. The customer stays away for more than 400 days.

A line between two chapters, such as "Nothing for 4 months", only says that they had no breakfast. It
may span a time when the café was shut.
- It's proved that the rows hold each morning once under its order, hold nobody else's, and never mix
  collected orders with uncollected ones. The chapters follow one another. A morning in a chapter leads
  to that chapter, and one under "Except" to the last chapter that began before it, or else to the first.
- Where a chapter ends is only tested, and a digest holds every life's rows as they are. It's tested
  too that the sign has the right name and usual for all 100,000.

**"Kept warm" lists each stretch of three or more orders that one customer left, with no more than a
week from one to the next. Any other uncollected order was just forgotten, and goes under "Except".**
A forgotten order doesn't count as coming back, and never begins a chapter, even on a first or last
morning. There the sign has the usual of the chapter next to it, and on a pair's chart that chapter
reaches over it. So the sign says "Kept warm for" only of orders on the "Kept warm" list.
- It's proved that each stretch is that, none is cut short or left out, and no order is in two. A
  stretch's list of what she made has every order on its slips, and no other. The forgotten orders are
  just the rest, and none is in a chapter.
- Tests read the list's words and order. On all 100,000, the sign says "Kept warm for" just when that
  order is on the list. That also shows that everyone has a chapter, which the page relies on. Someone
  whose only orders were all forgotten would have none.

**Every count of mornings at a seat agrees with the slips.** A row of a life that was at several
seats gives its total, and then each seat's count. The seat with most mornings comes first. In a tie
it's the lower stool, and the hatch is last.
- It's proved that the counts for a row's mornings are exact, add up to its total, name just the seats
  that were used, and come in that order.
- Putting them into words is only tested, as is a long line's wrapping on a phone.

### Other people, and pairs

**"Also in" is everyone who came less than twenty minutes before or after, and collected their order.
Two customers were in together if they came that close, and both collected. Every count of those
mornings agrees with the slips, whichever of them you start from.** "Often in with" comes after a
life's rows. It has up to eight customers with three or more mornings together. Most mornings come
first, and in a tie, it's whose breakfast on their first morning together has the lower number. Its
search offers anyone else, with their count.
- It's proved that "Also in" has just those breakfasts, in order of time, and never has the same
  customer, or the same stool. Two customers' mornings together are just those, once each and in order,
  and there are as many from either side. Everyone under "Often in with" has just those mornings, and
  is there once, in that order. Nobody with three mornings is left off, unless eight others rank at
  least as high.
- Tests check every customer's list against a slow comparison of the slips, and read back the words
  and the search.

**A search offers the eight matches with most mornings of their own, and says how many more there
are.** Both searches look for what's typed anywhere in a full name, ignoring case, accents and spare
spaces. Most mornings come first, and in a tie, it's whose first breakfast has the lower number. The
line after the eight, as in "18 more. Type more of the name.", can't be chosen. Everyone with over 50
mornings is offered for the name that she calls them, and anyone comes first for their full name.
- It's proved that those offered all match, are there once each, and come in that order. There are
  eight if that many match, nobody who's left off ranks higher, and the count of the rest is exact. So
  are each customer's count of mornings and first breakfast. What counts as a match is left to Stet's
  library.
- Tests search for the name that she calls each of those 164 regulars, and for all 2,532 full names.
  Samples of both searches are read back from the page, with the last line.

**In a pair, whoever's first breakfast has the lower number is named first and is gold, and the other
is pink.** That's so whoever's slip is showing. The chart puts both lives on one scale, with the same
chapters and absences as their rows, and a dashed line crosses each band where the other person came
or went.
- It's proved which of the two counts as first.
- It's tested that the first is named first and is gold, and two pairs' charts are measured.

**Each morning together is in exactly one "Together" row.** There's a row for each combination of
the two orders and the two seats, in order of first morning.
- That's proved, and so is that a row's orders and seats are those on all of its slips.
- Tests read the rows' words, and the breakfast that choosing one picks.

**A pair lasts for as long as the pick is one of theirs.** The back button keeps just the one whose
slip it is, and Escape or the bare board lets go of both. In `/?breakfast=21&with=5201`, `with` is
the other person's first breakfast. Any of theirs will do, and the address is then put right. A
`with` that isn't another customer's breakfast, or has no good `breakfast`, is dropped.
- Tests try links and the ways to stay and leave, and check after every event that the pick is one of
  theirs.

### Zooming and clicking

**Zooming, by any means, keeps its point, and leaves the pick, the pair and the filter as they were.**
It keeps its point even while the sign is moving. A double click starts from what's showing. A button
starts from where the sign was going, so that quick presses add up.
- It's proved, in Stet's experimental model of pages, that the wheel, the zoom keys and the zoom
  buttons can't change any of the three. Nothing done on the canvas changes the filter. Apart from
  Escape, only Enter or the first click of a run (see the next rule) can change the pick there, and the
  pair only changes with the pick. A double click is proved to call off its first click, but not to do
  so in time.
- It's tested that a pinch isn't taken for a click, and that a double click, "See the plate" and "See
  the sign" leave all three alone. Each way of zooming is tried on the board, on dabs and on a tag, with
  and without a pick and the filter, and on the board and a dab with a pair. Double clicks and buttons
  are tried while the sign is moving, and resizing the window doesn't change where it ends up.

**A run of clicks only zooms, and a click that stands alone picks.** Clicks or taps on the sign make
a run when each ends soon enough after the one before, and under 24 pixels from it. In a run of two
or more, the second, fourth, sixth and so on each zoom threefold, and the others do nothing. A click
that comes later, or somewhere else, starts afresh. If it stays alone, it picks what was under it
when it was made, or lets go, unless something else has been chosen since.

| | Longest gap in a run | A lone click takes effect within |
|-|-|-|
| A mouse | 0.5 seconds | 0.6 seconds |
| A finger or a pen | 0.35 seconds | 0.5 seconds |

Between a click and a tap, the shorter gap applies.
- It's proved that in a run of any length, just the first click asks to pick, and just the even ones
  ask to zoom, by those gaps and that distance. A first click is told to wait for longer than a second
  click could take to come, and for less than its limit in the table.
- Tests cover reading a click's time and place, telling a mouse from a finger, that the page waits as
  long as it's told, that a dropped click or a right click picks nothing, and what a lone click picks.
  Runs of up to seven are watched throughout for a change of pick.

### Screens and keyboards

These rules are only tested.

**The slider is at least 100 pixels wide, and every control is inside the slip.** That's so in any
window from 320 pixels each way, with a finger or a mouse, and with the browser's text at up to 24
pixels. "See the plate" takes a line of its own when it has to, and "Also in" wraps. The slip keeps
room for that customer's longest order and "Also in", so the slider holds still while it leafs. A
window under 480 pixels wide has the panel below the sign, as an upright phone does.
- Tests try three lives and two pairs in eleven windows, with a finger and a mouse, at 16 and 24
  pixels. A finger drags the slider on five phones. The longest "Also in" goes by its letters, so in
  some lives another may take a line more.

**A control that goes away passes on the focus.** Opening a life from a list, the search or "Also
in" puts it on the back button, and so does making a pair or going back from one. Leaving a life
from inside it puts it on the page's title. Leafing to the first or last morning puts it on the
slider.
- It's tested that Enter and Escape leave something focused, on every control of both lists, of one
  life and of one pair.

**In high contrast, all words can be read, and whatever a color or a mark tells still shows.** The
picked row has the theme's highlight. The sign, the dishes, the chart's chapters, the rows' swatches
and the names' spots keep their own colors.
- Tests read the panel's words and marks from pixels, in six scenes, with Chromium's imitation of a
  light and a dark theme.

**When the browser gives its graphics back after a reset, every picture returns by itself.** The pick,
the pair, the filter and the zoom stay as they were.
- It's tested that the whole window comes back pixel for pixel, after each of two real restarts of
  Chromium's graphics process. It does so too after imitated resets, in five scenes, with the canvases
  coming back in different orders.

## Stet's parts

It uses the starter's look, icons, tabs, the combobox, extra/gestures, and the zoom rules and buttons
of extra/zoomable. These were left:

- The `Zoomable` view enlarges markup, and this canvas has to be painted afresh at each zoom.
- `gestures.Taps` has one time for a mouse and a finger, and doesn't count past two clicks.
- extra/data_table is for columns to sort and filter. "Often in with" and "Together" are short lists
  of buttons in a set order, like a life's rows.
- Tooltips hang on an element, and a dab isn't one.
- Shortcuts would add nothing, since extra/gestures has the keys but for Enter and Escape.
