# Reviews

## 8 January 2027, at 65a549d

One bug was found. All of this was in Chromium, with phones emulated, and without Georgia.

### Bugs

**1. On a small phone held sideways, the slip has no slider.**
- Input: open `/?breakfast=21` on a touch screen of 667 by 375, and drag between the two arrows on
  the slip.
- Right answer: a slider that leafs through Marta's 1,534 mornings, as it does at 390 by 800.
  README.md says "The slider leafs through their life", and "Two lives side by side" asked that the
  slip look good on a phone too.
- What it did: the slider is 2 pixels wide, and shows as a red sliver. Dragging it leaves the slip at
  No. 21, so only the arrows and the rows can leaf. At 640 by 360 it has no width at all, alone or in
  a pair, and it's the same with a mouse at 640 by 400. At 568 by 320, "See the plate" also sticks out
  of the slip and off the screen. At 740 by 360 the slider works, but is only 35 pixels wide.

### For the owner to decide

README.md allows the first two, and is silent on the third.

- **Should namesakes who came in the same weeks be told apart too?** On `/?breakfast=65800`, press
  "See the plate" and then Escape. Most plates in view say "Gil", but the two with porridge, on 10
  and 17 July 2016, are Gil Fenn's, and those with a pancake are Gil Cruz's. They read as one regular
  with a change of order. The two never shared a day, so both keep "Gil". As a pair, the headline
  calls them "Gil F & Gil C", though their plates still say just "Gil".
- **May zooming in take away an order's only tag?** At 360 by 740, `/?breakfast=3349` has six tags.
  At 1.35 times the size, Walter's "2022–2023", with the very small sausage beside the large one, has
  gone. It's back by 1.7 times. The tests rule this out, but only at their own sizes and zooms. His
  was the only life in which I found it.
- **Should Enter pick a dab that isn't in view?** On `/?breakfast=21` at 1280 by 784, zoom in on the
  eye at (416, 305) until its pupil fills the canvas, and press Enter there. No dab is showing, but
  Marta's life gives way to Jago Hayes's, No. 20,623.

### What else was tried, with nothing wrong

- The slip, "Also in", the rows' totals and "Often in with" on 50 links, against a separate count of
  the 100,000 breakfasts. The rows of the hand-written regulars, against what's written for them.
- Every name and date painted in ten close views, lit and dimmed, against the breakfast in that place.
- Tags for every life at nine sizes and 35 zooms, and for all 318 pairs on anyone's list at four
  sizes. Everyone had a tag while the whole sign showed.
- Odd links (signs, zeros, huge numbers, bad escapes, a repeated `with`), and Back and Forward. Searches
  with odd case, spaces and accents. No full name is crowded out of the eight suggestions.
- Runs of clicks on a processor slowed sixfold, a stall in the middle of a double click, a drag that
  ends on the panel, a right click, a pinch, a two-finger tap, turning the phone close up, and double
  clicks on the panel's buttons.
- 700 random clicks, keys and turns of the wheel, with no panic.
