import test_tabs { BrowserTab, css }
import ../helpers {
  canvas, color_at, dab_of, glance_at, middle, open_on_marta, open_on_plate, sign_says,
}

with test_tabs

// Which pixels differ plainly from the bare mat, along a line that reaches this far to each side.
fn marks_along(tab: BrowserTab, below_center: Int, reach: Int) -> List<Int> {
  center = middle(tab)
  y = center.y + F64(below_center)
  bare = tab.color_at(canvas, center.x, center.y + 60.0)
  List
    .filled_by(2 * reach + 1, step => step - reach)
    .filter(x => (tab.color_at(canvas, center.x + F64(x), y).r - bare.r).abs() > 50)
}

fn name_span(tab: BrowserTab) -> Int {
  marks = marks_along(tab, 34, 54)
  marks[marks.size - 1] - marks[0]
}

test "Marta's plate has a short name in tall letters, and the note under the pointer has all of it" {
  set_time_limit(120s)
  tab = open_on_plate("/?breakfast=21")
  expect sign_says(tab) == "Marta's usual: one coffee. 283 mornings · 1997–2002."

  // "Marta Quill" was 86 pixels wide, and its capitals were 11 tall.
  expect 55 < name_span(tab) < 75
  expect List.filled_by(20, y => marks_along(tab, 20 + y, 30)).count(it => not it.is_empty()) >= 14
  expect glance_at(tab, middle(tab)) == ["Marta Quill", "one coffee", "4 Jan 1997 · stool 7"]
}

test "The Gull keeps its whole name, on the sign and on its plate" {
  set_time_limit(120s)
  tab = open_on_plate("/?breakfast=6984")
  expect sign_says(tab).starts_with("The Gull's usual: a crust.") and name_span(tab) > 75
  expect glance_at(tab, middle(tab)) == ["The Gull", "a crust", "2 May 1999 · the hatch"]
}

test "a plate has an initial just when a namesake who shared a day has the first name" {
  set_time_limit(120s)

  // These are Priya Costa, and then Priya Kaur and Priya Ellery, who were in together.
  [costa, kaur, ellery] = [953, 36_022, 36_021].map(number => {
    name_span(open_on_plate("/?breakfast={number}"))
  }) else panic("there are three")

  expect (costa - kaur).abs() <= 1 and ellery > kaur + 15
}

test "a name is clear of four dishes and of the date, and a long one is inside its mat" {
  set_time_limit(120s)

  // This is "Priya E", with a letter that hangs down.
  tab = open_on_plate("/?breakfast=42611")
  is_clear = List.filled_by(5, step => marks_along(tab, [19, 25, 35, 42, 48][step], 44).is_empty())
  expect is_clear == [true, false, false, true, false]

  // This is "Jonah Rossi". A pair's hem begins 52 pixels out, at the foot of the letters.
  marks = marks_along(open_on_plate("/?breakfast=8926"), 34, 56)
  expect marks.all(x => x.abs() <= 50) and marks.any(x => x.abs() > 44)
}

test "close up, the picked dab is laid with its order, and the view follows the mornings" {
  set_time_limit(120s)
  tab = open_on_marta()
  tab.click(css(".chapters li:nth-child(2) button"))
  tab.click("See the plate")
  places = [-27.0, 0.0, 27.0].map(x => middle(tab) + Point(x, -20.0))
  expect places.map(place => color_at(tab, place).r < 80) == [true, false, true]
  tab.click("The morning before")
  expect places.map(place => color_at(tab, place).r < 80) == [false, true, false]
  tab.click("See the sign")
  expect tab.is_disabled("Zoom out")
}

// Which pixels are inked, along a line across the mat that's in the middle of the frame.
fn ink_along(tab: BrowserTab, below_center: F64) -> List<Bool> {
  start = middle(tab) + Point(-36.0, below_center)
  List.filled_by(24, step => color_at(tab, start + Point(3.0 * F64(step), 0.0)).r < 150)
}

test "a mat has each thing that was ordered, and its own name and date" {
  set_time_limit(120s)
  tab = open_on_marta()
  tab.click("See the plate")
  cups = [Point(-39.0, -7.0), Point(-6.0, -39.0)].map(at => color_at(tab, middle(tab) + at))
  butter = color_at(tab, middle(tab) + Point(33.0, -11.0))
  expect cups.all(cup => cup.r < 80) and butter.r > 240 and butter.g > 210

  tab.click(css(".chapters li:nth-child(2) button"))
  (her_name, wedding_day) = (ink_along(tab, 31.0), ink_along(tab, 47.0))
  tab.click(css(".chapters li:nth-child(5) button"))
  expect ink_along(tab, 31.0) == her_name and ink_along(tab, 47.0) != wedding_day
  tab.visit("/?breakfast={dab_of("Edith Marsh", "2001-06-01").id + 1}")
  tab.click("See the plate")
  expect ink_along(tab, 31.0) != her_name
}
