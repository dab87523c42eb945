import test_tabs { BrowserTab, css }
import ../cafe/history
import ../helpers { click_at, color_at, dab_of, from_afar, middle, open_cafe, sign_says }
import ../sign/point { Point }

with test_tabs

fn open_on_marta() -> BrowserTab {
  tab = open_cafe()
  click_at(tab, from_afar(dab_of("Marta Quill", "2008-05-10").center))
  tab
}

fn slip(tab: BrowserTab) -> List<Text> { tab.texts(css(".served p")) }

// These were counted from a calendar: her Saturdays, less those of the flood and the lockdown.
test "a life is listed in order, with its dates and counts" {
  set_time_limit(120s)
  tab = open_on_marta()
  expect tab.texts(css("hgroup > *")) == ["Marta Quill", "1,534 mornings · Jan 1997 to Dec 2026"]
  expect tab.texts(css(".chapters .words > *, .absence")) == [
    "One coffee", "Jan 1997 to Jun 2002", "283 mornings at stool 7",
    "Two coffees", "Jun 2002 to Sep 2006", "219 mornings at stool 7",
    "Two coffees and a very small pancake", "Sep 2006 to Mar 2011", "237 mornings at stool 7",
    "Two coffees and a pancake", "Apr 2011 to Aug 2019", "440 mornings at stool 7",
    "Two coffees", "Sep 2019 to Feb 2022", "116 mornings at stool 7",
    "A coffee and porridge", "Mar 2022 to Oct 2022", "34 mornings at the hatch",
    "Nothing for 4 months",
    "One coffee", "Feb 2023 to Dec 2026", "201 mornings at stool 7",
  ]
  expect tab.texts(css(".exceptions .words > *"))
    == ["Two coffees", "Every 8 June, 2023–2026", "4 mornings at stool 7"]

  tab.press("escape")
  expect tab.count(css(".chapters")) == 0 and sign_says(tab).starts_with("The Usual")
}

test "rows that were never collected say so, and the picked morning's row is marked" {
  set_time_limit(120s)
  tab = open_cafe(address: "/?breakfast={dab_of("Albert Finch", "2014-02-10").id + 1}")
  expect tab.texts(css(".chapters .order")) == [
    "Two teas and toast",
    "A tea and toast",
    "A tea and toast, never collected",
    "Toast, never collected",
  ]
  expect tab.texts(css("[aria-current] .order")) == ["A tea and toast, never collected"]
}

test "leafing through the mornings changes the slip and the sign, and stops at each end" {
  set_time_limit(120s)
  tab = open_on_marta()
  tab.click(css(".chapters li:nth-child(2) button"))
  expect slip(tab) == ["Two coffees", "Saturday 8 June 2002"]
  expect sign_says(tab).starts_with("Marta's usual: two coffees.")
  tab.click("The morning before")
  expect slip(tab) == ["One coffee", "Saturday 1 June 2002"]
  expect sign_says(tab).starts_with("Marta's usual: one coffee.")

  tab.type("Their mornings", "0")
  expect slip(tab) == ["One coffee", "Saturday 4 January 1997"]
  expect tab.is_disabled("The morning before")
  tab.press_in("Their mornings", "end")
  expect slip(tab) == ["One coffee", "Saturday 26 December 2026"]
  expect tab.is_disabled("The morning after")
}

test "close up, the picked dab is laid with its order, and the view follows the mornings" {
  set_time_limit(120s)
  tab = open_on_marta()
  tab.click(css(".chapters li:nth-child(2) button"))
  tab.click("See the plate")
  places = [-27.0, 0.0, 27.0].map(x => middle(tab) + Point(x, -20.0))
  expect places.map(place => color_at(tab, place).r < 80) == [true, false, true]
  tab.click("The morning before")
  expect places.map(place => color_at(tab, place).r < 80) == [false, true, false]
  tab.click("See the sign")
  expect tab.is_disabled("Zoom out")
}

test "the slip leads to whoever else was in that morning" {
  set_time_limit(120s)
  tab = open_on_marta()
  tab.click(css(".chapters li:nth-child(2) button"))
  expect not tab.has_text(css(".company"), "Tomas")
  tab.click("The morning before")
  tab.click("Tomas")
  expect tab.texts(css("h2")) == ["Tomas Reyes"]
  expect slip(tab) == ["One coffee", "Saturday 1 June 2002"]
    and tab.is_disabled("The morning after")

  // His slider is shorter than the place that hers has to go back to.
  tab.click("Marta")
  expect tab.value("Their mornings") == "282"
}

test "following \"Also in\" by keyboard puts the focus on the back button" {
  set_time_limit(120s)
  tab = open_cafe(address: "/?breakfast=21")
  tab.press_in("Cecil", "enter")
  expect tab.is_visible("No. 22") and tab.is_focused("Every breakfast")
}

test "the focus goes to the slider at the end of a life, and to the title on leaving it" {
  set_time_limit(120s)
  tab = open_cafe(address: "/?breakfast=11154")
  for button in ["The morning after", "The morning before"] {
    tab.press_in(button, "enter")
    expect tab.is_disabled(button) and tab.is_focused("Their mornings")
  }

  tab.press_in("Every breakfast", each("enter", "escape"))
  expect tab.is_focused(css("h1"))
}

// On 6 March 2014, Cormac came at 6:35, Emeka at 6:48, Basil at 7:01 and Dennis at 7:06.
test "the slip names all who were in during its twenty minutes, or says that nobody was" {
  set_time_limit(120s)
  tab = open_cafe(address: "/?breakfast={dab_of("Basil Snow", "2014-03-06").id + 1}")
  names = css(".company button")
  expect tab.texts(names) == ["Emeka", "Dennis"]
  tab.click("Emeka")
  expect tab.texts(names) == ["Cormac", "Basil", "Dennis"]
  expect tab.has_text(css(".company"), "Also in:")
  tab.visit("/?breakfast=1")
  expect tab.texts(css(".company")) == ["Nobody else was in."]
}

test "namesakes under \"Also in\" are told apart, and each leads to their own breakfast" {
  set_time_limit(120s)
  tab = open_cafe(address: "/?breakfast=42089")
  expect tab.texts(css("h2")) == ["Priya Moon"] and sign_says(tab).starts_with("Priya M's usual")
  (called, name, number) =
    each(("Priya E", "Priya Ellery", "No. 42,086"), ("Priya", "Priya Kaur", "No. 42,087"))

  tab.click(called)
  expect tab.texts(css("h2")) == [name] and tab.is_visible(number)
  expect sign_says(tab).starts_with("{called}'s usual")
}

// Which pixels are inked, along a line across the mat that's in the middle of the frame.
fn ink_along(tab: BrowserTab, below_center: F64) -> List<Bool> {
  start = middle(tab) + Point(-36.0, below_center)
  List.filled_by(24, step => color_at(tab, start + Point(3.0 * F64(step), 0.0)).r < 150)
}

test "a mat has each thing that was ordered, and its own name and date" {
  set_time_limit(120s)
  tab = open_on_marta()
  tab.click("See the plate")
  cups = [Point(-39.0, -7.0), Point(-6.0, -39.0)].map(at => color_at(tab, middle(tab) + at))
  butter = color_at(tab, middle(tab) + Point(33.0, -11.0))
  expect cups.all(cup => cup.r < 80) and butter.r > 240 and butter.g > 210

  tab.click(css(".chapters li:nth-child(2) button"))
  (her_name, wedding_day) = (ink_along(tab, 31.0), ink_along(tab, 47.0))
  tab.click(css(".chapters li:nth-child(5) button"))
  expect ink_along(tab, 31.0) == her_name and ink_along(tab, 47.0) != wedding_day
  tab.visit("/?breakfast={dab_of("Edith Marsh", "2001-06-01").id + 1}")
  tab.click("See the plate")
  expect ink_along(tab, 31.0) != her_name
}

test "the slip has the breakfast's own time and seat" {
  set_time_limit(120s)
  id = dab_of("Marta Quill", "2022-05-07").id
  past_eight = history.thirty_years().ledger.breakfasts[id].minute - 480
  tab = open_cafe(address: "/?breakfast={id + 1}")
  expect tab.texts(css(".serial span:last-child")) == ["8:{past_eight} · the hatch"]
}

const seat_lines = css(":is(.chapters, .exceptions) .words > :last-child")

test "a row whose mornings were at several seats gives the count at each" {
  set_time_limit(120s)
  tab = open_cafe(address: "/?breakfast=5988")
  expect tab.texts(seat_lines)
    == ["926 mornings: 464 at stool 1, 232 at stool 2 and 230 at stool 3"]
  tab.visit("/?breakfast=3437")
  expect tab.texts(seat_lines).has("780 mornings: 455 at stool 8 and 325 at the hatch")
  tab.visit("/?breakfast=21")
  expect tab.texts(seat_lines)[0] == "283 mornings at stool 7"
  tab.visit("/?breakfast=11154")
  expect tab.texts(seat_lines) == ["2 mornings: 1 at stool 8 and 1 at the hatch"]

  tab.visit("/?breakfast=83763")
  rows = tab.texts(seat_lines)
  expect rows.size == 4
  expect rows[1] == "145 mornings: 73 at stool 5 and 72 at stool 4"
  expect rows[2] == "104 mornings: 52 at stool 4 and 52 at stool 5"
}

test "on a phone, a long line of seats wraps, and stays inside its row" {
  set_time_limit(120s)
  tab = open_cafe(address: "/?breakfast=5988")
  tab.resize(390, 800)
  (line, row) = (tab.bounding_box(seat_lines), tab.bounding_box(css(".chapters button")))
  expect not tab.overflows_horizontally(css("html, aside, .chapters button, .chapters small"))
  expect line.x + line.width <= tab.bounding_box(css(".chapters .tray")).x
  expect line.height > 30.0 and line.y + line.height <= min(row.y + row.height, 800.0)
}

test "an order that was forgotten on someone's last morning is under \"Except\"" {
  set_time_limit(120s)
  tab = open_cafe(address: "/?breakfast=48672")
  expect sign_says(tab) == "Viggo's usual: a tea & toast. 5 mornings · 2011."
  expect tab.texts(css(".chapters .words > *"))
    == ["A tea and toast", "23 Jun 2011 to 27 Jun 2011", "5 mornings at the hatch"]
  expect tab.texts(css(".exceptions .words > *"))
    == ["A tea and toast, never collected", "28 Jun 2011", "1 morning at the hatch"]
  expect tab.texts(css("hgroup p")) == ["6 mornings · 23 Jun 2011 to 28 Jun 2011"]
  expect slip(tab) == ["A tea and toast", "Tuesday 28 June 2011", "Never collected"]
}

test "the sign has the chapter beside a forgotten order, even on a first morning or in a life of two" {
  set_time_limit(120s)
  (number, words) = each(
    (46_670, "Pearl B's usual: a coffee & a fry-up. 4 mornings · 2010."),
    (20_681, "usual: a coffee & a bun. 3 mornings · 2003."),
    (58_059, "usual: a cocoa & a fry-up. 1 morning · 2014."),
  )

  tab = open_cafe(address: "/?breakfast={number}")
  expect sign_says(tab).ends_with(words)
  expect tab.count(css(".chapters li")) == 1 and tab.count(css(".exceptions [aria-current]")) == 1
}
