# Reviews

## 8 January 2027, at 65a549d

One bug was found. All of this was in Chromium, with phones emulated, and without Georgia.

### Bugs

**1. On a small phone held sideways, the slip has no slider.**
- Input: open `/?breakfast=21` on a touch screen of 667 by 375, and drag between the two arrows on
  the slip.
- Right answer: a slider that leafs through Marta's 1,534 mornings, as it does at 390 by 800.
  README.md says "The slider leafs through their life", and "Two lives side by side" asked that the
  slip look good on a phone too.
- What it did: the slider is 2 pixels wide, and shows as a red sliver. Dragging it leaves the slip at
  No. 21, so only the arrows and the rows can leaf. At 640 by 360 it has no width at all, alone or in
  a pair, and it's the same with a mouse at 640 by 400. At 568 by 320, "See the plate" also sticks out
  of the slip and off the screen. At 740 by 360 the slider works, but is only 35 pixels wide.

### For the owner to decide

README.md allows the first two, and is silent on the third.

- **Should namesakes who came in the same weeks be told apart too?** On `/?breakfast=65800`, press
  "See the plate" and then Escape. Most plates in view say "Gil", but the two with porridge, on 10
  and 17 July 2016, are Gil Fenn's, and those with a pancake are Gil Cruz's. They read as one regular
  with a change of order. The two never shared a day, so both keep "Gil". As a pair, the headline
  calls them "Gil F & Gil C", though their plates still say just "Gil".
- **May zooming in take away an order's only tag?** At 360 by 740, `/?breakfast=3349` has six tags.
  At 1.35 times the size, Walter's "2022–2023", with the very small sausage beside the large one, has
  gone. It's back by 1.7 times. The tests rule this out, but only at their own sizes and zooms. His
  was the only life in which I found it.
- **Should Enter pick a dab that isn't in view?** On `/?breakfast=21` at 1280 by 784, zoom in on the
  eye at (416, 305) until its pupil fills the canvas, and press Enter there. No dab is showing, but
  Marta's life gives way to Jago Hayes's, No. 20,623.

### What else was tried, with nothing wrong

- The slip, "Also in", the rows' totals and "Often in with" on 50 links, against a separate count of
  the 100,000 breakfasts. The rows of the hand-written regulars, against what's written for them.
- Every name and date painted in ten close views, lit and dimmed, against the breakfast in that place.
- Tags for every life at nine sizes and 35 zooms, and for all 318 pairs on anyone's list at four
  sizes. Everyone had a tag while the whole sign showed.
- Odd links (signs, zeros, huge numbers, bad escapes, a repeated `with`), and Back and Forward. Searches
  with odd case, spaces and accents. No full name is crowded out of the eight suggestions.
- Runs of clicks on a processor slowed sixfold, a stall in the middle of a double click, a drag that
  ends on the panel, a right click, a pinch, a two-finger tap, turning the phone close up, and double
  clicks on the panel's buttons.
- 700 random clicks, keys and turns of the wheel, with no panic.

## 8 January 2027, again, at ea2dbd8

Two more bugs were found, by looking where the review above didn't. This too was in Chromium, without
Georgia. Phones, the pen and high contrast were emulated.

### Bugs

**1. Once the browser resets its graphics, the dabs and the dishes are gone until a reload.**
- Input: open `/` at 1280 by 784, and let the painting finish. Restart the browser's graphics process,
  as a driver's reset would. I sent the DevTools command `Browser.crashGpuProcess`, to a Chromium run
  with `--use-angle=swiftshader --enable-unsafe-swiftshader --ignore-gpu-blocklist
  --enable-gpu-rasterization --enable-gpu`. The canvas got `contextlost`, and then `contextrestored`.
  Press "Zoom in" and "Show all". Then choose Marta Quill, and press "See the plate".
- Right answer: the sign as it was, since the browser has given the canvas back. SPEC.md has her "made
  of a hundred thousand dabs", which close up "become plates and cups".
- What it did: the whole sign went blank, and stayed so until the zoom. The pictures in the list of
  regulars went too. After "Show all", she was a flat brown shape without one dab. Close up, every mat
  had its name and date, but no plate or cup. Nothing said that anything was wrong.

**2. In high contrast, the picked row's order can't be read, and a pair's chart has no bands.**
- Input: turn on forced colors, as a contrast theme in Windows does, and open
  `/?breakfast=21&with=5201`. I emulated `forced-colors: active`, both light and dark.
- Right answer: a row that reads "One coffee", and the chart that "Two lives side by side" asked for,
  with "a band for each life", "showing chapters, absences and the mornings together".
- What it did: in the light theme, "One coffee" is white on a nearly white row, and it's the same on
  `/?breakfast=21`. In both themes, the chart has no bands, chapters, absences or mornings together,
  only the small dishes, the dashed lines and the years. Its key has words but no marks, and the names
  have lost their gold and pink spots.

The slider of the review above also has no width on an upright phone, at 390 by 800, if the browser's
text size is set to 24 pixels.

### For the owner to decide

README.md is silent on all three.

- **Should the name on a plate find its regular?** The sign on `/?breakfast=43573` says "Basil's
  usual", for Basil Kim's 1,420 mornings. Searching for "Basil" offers eight others, seven of them with
  six mornings or fewer, and doesn't say that there are more. Of the 164 customers with over 50
  mornings, 91 aren't offered for the name that she calls them. A full name always works.
- **Is one forgotten order "kept warm"?** On `/?breakfast=48672`, the sign says "Kept warm for 1
  morning", and the order has a row under "The usual". But "Never collected" counts it among the 54
  that "were just forgotten", and the "Kept warm" list hasn't got it. Nos. 20,681, 46,670 and 58,059 are
  the same. Other forgotten orders, such as No. 1,079, go under "Except".
- **Should the café's closing in 2020 read as a customer's absence?** On `/?breakfast=79008`, Nadia
  Brook's rows say "Nothing for 4 months", when nobody at all was served. Cormac Hayes and Idris Dale
  have such a line too. The other regulars of that spring have none, so it looks like these three's own
  story.

### What else was tried, with nothing wrong

- A pen's tap, double tap and two slow taps, which no test has. A cancelled touch, three fingers, and
  scrolling the panel with a finger that starts on the slider.
- That the slider holds still while it leafs, in four lives and three pairs, at four to six sizes.
  Those include the two longest orders.
- Escape straight after opening a link, and after a click on plain text. The focus when "Zoom out" runs
  out. Dark mode, and a search with the screen as short as a phone's keyboard leaves it.
- That each of the 2,532 full names is the first suggestion for itself. Every "Nothing for" line against
  its dates, and the three year marks on arm 2 against the dabs beside them.
- Zooming a pair to the plates at 3840 by 2160, and at 2560 by 1440 with doubled pixels. Nothing broke.
  A step took up to 1.4 seconds, but this machine draws without a graphics card.

The first `stet release` on this machine failed two tests, one of them in site/src/address.tests, and I
didn't keep the reason. That file then passed alone, and a second release passed all 197 tests.
