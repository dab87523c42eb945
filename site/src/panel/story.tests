import test_tabs { css }
import ../helpers { dab_of, open_cafe, open_on_marta, sign_says, slip_says }

with test_tabs

// These were counted from a calendar: her Saturdays, less those of the flood and the lockdown.
test "a life is listed in order, with its dates and counts" {
  set_time_limit(120s)
  tab = open_on_marta()
  expect tab.texts(css("hgroup > *")) == ["Marta Quill", "1,534 mornings · Jan 1997 to Dec 2026"]
  expect tab.texts(css(".chapters .words > *, .absence")) == [
    "One coffee", "Jan 1997 to Jun 2002", "283 mornings at stool 7",
    "Two coffees", "Jun 2002 to Sep 2006", "219 mornings at stool 7",
    "Two coffees and a very small pancake", "Sep 2006 to Mar 2011", "237 mornings at stool 7",
    "Two coffees and a pancake", "Apr 2011 to Aug 2019", "440 mornings at stool 7",
    "Two coffees", "Sep 2019 to Feb 2022", "116 mornings at stool 7",
    "A coffee and porridge", "Mar 2022 to Oct 2022", "34 mornings at the hatch",
    "Nothing for 4 months",
    "One coffee", "Feb 2023 to Dec 2026", "201 mornings at stool 7",
  ]
  expect tab.texts(css(".exceptions .words > *"))
    == ["Two coffees", "Every 8 June, 2023–2026", "4 mornings at stool 7"]

  tab.press("escape")
  expect tab.count(css(".chapters")) == 0 and sign_says(tab).starts_with("The Usual")
}

test "rows that were never collected say so, and the picked morning's row is marked" {
  set_time_limit(120s)
  tab = open_cafe(address: "/?breakfast={dab_of("Albert Finch", "2014-02-10").id + 1}")
  expect tab.texts(css(".chapters .order")) == [
    "Two teas and toast",
    "A tea and toast",
    "A tea and toast, never collected",
    "Toast, never collected",
  ]
  expect tab.texts(css("[aria-current] .order")) == ["A tea and toast, never collected"]
}

const seat_lines = css(":is(.chapters, .exceptions) .words > :last-child")

test "a row whose mornings were at several seats gives the count at each" {
  set_time_limit(120s)
  tab = open_cafe(address: "/?breakfast=5988")
  expect tab.texts(seat_lines)
    == ["926 mornings: 464 at stool 1, 232 at stool 2 and 230 at stool 3"]
  tab.visit("/?breakfast=3437")
  expect tab.texts(seat_lines).has("780 mornings: 455 at stool 8 and 325 at the hatch")
  tab.visit("/?breakfast=21")
  expect tab.texts(seat_lines)[0] == "283 mornings at stool 7"
  tab.visit("/?breakfast=11154")
  expect tab.texts(seat_lines) == ["2 mornings: 1 at stool 8 and 1 at the hatch"]

  tab.visit("/?breakfast=83763")
  rows = tab.texts(seat_lines)
  expect rows.size == 4
  expect rows[1] == "145 mornings: 73 at stool 5 and 72 at stool 4"
  expect rows[2] == "104 mornings: 52 at stool 4 and 52 at stool 5"
}

test "on a phone, a long line of seats wraps, and stays inside its row" {
  set_time_limit(120s)
  tab = open_cafe(address: "/?breakfast=5988")
  tab.resize(390, 800)
  (line, row) = (tab.bounding_box(seat_lines), tab.bounding_box(css(".chapters button")))
  expect not tab.overflows_horizontally(css("html, aside, .chapters button, .chapters small"))
  expect line.x + line.width <= tab.bounding_box(css(".chapters .tray")).x
  expect line.height > 30.0 and line.y + line.height <= min(row.y + row.height, 800.0)
}

test "an order that was forgotten on someone's last morning is under \"Except\"" {
  set_time_limit(120s)
  tab = open_cafe(address: "/?breakfast=48672")
  expect sign_says(tab) == "Viggo's usual: a tea & toast. 5 mornings · 2011."
  expect tab.texts(css(".chapters .words > *"))
    == ["A tea and toast", "23 Jun 2011 to 27 Jun 2011", "5 mornings at the hatch"]
  expect tab.texts(css(".exceptions .words > *"))
    == ["A tea and toast, never collected", "28 Jun 2011", "1 morning at the hatch"]
  expect tab.texts(css("hgroup p")) == ["6 mornings · 23 Jun 2011 to 28 Jun 2011"]
  expect slip_says(tab) == ["A tea and toast", "Tuesday 28 June 2011", "Never collected"]
}

test "the sign has the chapter beside a forgotten order, even on a first morning or in a life of two" {
  set_time_limit(120s)
  (number, words) = each(
    (46_670, "Pearl B's usual: a coffee & a fry-up. 4 mornings · 2010."),
    (20_681, "usual: a coffee & a bun. 3 mornings · 2003."),
    (58_059, "usual: a cocoa & a fry-up. 1 morning · 2014."),
  )

  tab = open_cafe(address: "/?breakfast={number}")
  expect sign_says(tab).ends_with(words)
  expect tab.count(css(".chapters li")) == 1 and tab.count(css(".exceptions [aria-current]")) == 1
}
