import test_tabs { BrowserTab }
import ../helpers { canvas, glance_at, middle, open_on_plate, sign_says }

with test_tabs

// Which pixels differ plainly from the bare mat, along a line that reaches this far to each side.
fn marks_along(tab: BrowserTab, below_center: Int, reach: Int) -> List<Int> {
  center = middle(tab)
  y = center.y + F64(below_center)
  bare = tab.color_at(canvas, center.x, center.y + 60.0)
  List
    .filled_by(2 * reach + 1, step => step - reach)
    .filter(x => (tab.color_at(canvas, center.x + F64(x), y).r - bare.r).abs() > 50)
}

fn name_span(tab: BrowserTab) -> Int {
  marks = marks_along(tab, 34, 54)
  marks[marks.size - 1] - marks[0]
}

test "Marta's plate has a short name in tall letters, and the note under the pointer has all of it" {
  set_time_limit(120s)
  tab = open_on_plate("/?breakfast=21")
  expect sign_says(tab) == "Marta's usual: one coffee. 283 mornings · 1997–2002."

  // "Marta Quill" was 86 pixels wide, and its capitals were 11 tall.
  expect 55 < name_span(tab) < 75
  expect List.filled_by(20, y => marks_along(tab, 20 + y, 30)).count(it => not it.is_empty()) >= 14
  expect glance_at(tab, middle(tab)) == ["Marta Quill", "one coffee", "4 Jan 1997 · stool 7"]
}

test "The Gull keeps its whole name, on the sign and on its plate" {
  set_time_limit(120s)
  tab = open_on_plate("/?breakfast=6984")
  expect sign_says(tab).starts_with("The Gull's usual: a crust.") and name_span(tab) > 75
  expect glance_at(tab, middle(tab)) == ["The Gull", "a crust", "2 May 1999 · the hatch"]
}

test "a plate has an initial just when a namesake who shared a day has the first name" {
  set_time_limit(120s)

  // These are Priya Costa, and then Priya Kaur and Priya Ellery, who were in together.
  [costa, kaur, ellery] = [953, 36_022, 36_021].map(number => {
    name_span(open_on_plate("/?breakfast={number}"))
  }) else panic("there are three")

  expect (costa - kaur).abs() <= 1 and ellery > kaur + 15
}

test "a name is clear of four dishes and of the date, and a long one is inside its mat" {
  set_time_limit(120s)

  // This is "Priya E", with a letter that hangs down.
  tab = open_on_plate("/?breakfast=42611")
  is_clear = List.filled_by(5, step => marks_along(tab, [19, 25, 35, 42, 48][step], 44).is_empty())
  expect is_clear == [true, false, false, true, false]

  // This is "Jonah Rossi". A pair's hem begins 52 pixels out, at the foot of the letters.
  marks = marks_along(open_on_plate("/?breakfast=8926"), 34, 56)
  expect marks.all(x => x.abs() <= 50) and marks.any(x => x.abs() > 44)
}
