import test_tabs { BrowserTab, css, wait }
import ../helpers {
  address_of, bare_board, click_at, color_at, dab_of, from_afar, hue_of, open_cafe, press_and_lift,
  sign_says, slip_says,
}
import ../sign/point { Point }

with test_tabs

const marta_and_tomas = "Marta & Tomas: 65 mornings together. 2001–2002."
const tomass_tag = from_afar(Point(110.0, -110.0))

fn counts_and_dates(tab: BrowserTab) -> List<Text> { tab.texts(css(".together .when")) }

test "a pair has the slip, its mornings together, and then each life under its name" {
  set_time_limit(120s)
  tab = open_cafe(address: "/?breakfast=5201&with=21")
  expect slip_says(tab) == ["Tomas Reyes", "One coffee", "Tuesday 6 October 1998"]
  expect tab.texts(css("h3")) == ["Together", "Marta Quill", "Tomas Reyes"]
  expect tab.texts(css(".had .words > *, .when")) == [
    "Marta Quill",
    "one coffee at stool 7",
    "Tomas Reyes",
    "one coffee at stool 8",
    "65 mornings · Mar 2001 to Jun 2002",
  ]
  expect tab.count(css(".life .rows button")) == 9 and tab.count(css(".life .absence")) == 1
  expect tab.texts(css(".life:last-child .words > *"))
    == ["One coffee", "Oct 1998 to Jun 2002", "192 mornings at stool 8"]

  tab.press_in("Their mornings", "end")
  expect address_of(tab) == "/?breakfast=16936&with=21"
  expect tab.count(css(".together [aria-current]")) == 1
}

test "Ruth has a row for each stool on her way to Edith, and a row leads to Edith's slip" {
  set_time_limit(120s)
  tab = open_cafe(address: "/?breakfast=676&with=16")
  expect tab.texts(css(".whose")) == ["Ruth Abara"]
  expect sign_says(tab).starts_with("Edith & Ruth: 1,033 mornings together.")
  expect tab.texts(css(".had:first-child .what"))
    == List<Text>.filled(7, "a tea and a bun at stool 1")
  expect tab.texts(css(".had + .had .what")) == List.filled_by(7, at => "one tea at stool {8 - at}")
  expect counts_and_dates(tab).filter_map(it => it.cut(' ').0.to_int())
    == [144, 173, 142, 150, 178, 144, 102]
  expect counts_and_dates(tab)[6] == "102 mornings · Mar 2015 to Feb 2017"

  last_row = css(".together li:last-child button")
  tab.press_in(last_row, "enter")
  expect tab.is_visible("No. 61,522") and tab.texts(css(".whose")) == ["Edith Marsh"]
  expect address_of(tab) == "/?breakfast=61522&with=676" and tab.is_focused(last_row)
}

test "a combination that recurs years later is still one row" {
  set_time_limit(120s)
  tab = open_cafe(address: "/?breakfast=25127&with=1949")
  expect sign_says(tab).starts_with("Noor & Iris: 664 mornings together.")
  rows = counts_and_dates(tab)
  expect rows.filter_map(it => it.cut(' ').0.to_int()) == [347, 16, 23, 278]
  expect rows[..2]
    == ["347 mornings · Sep 2004 to Aug 2021", "16 mornings · 6 Mar 2007 to 19 Jun 2007"]
}

test "following one of the pair keeps it, and following anyone else opens their life alone" {
  set_time_limit(120s)
  tab = open_cafe(address: "/?breakfast=16935&with=5201")
  hers = from_afar(dab_of("Marta Quill", "2015-05-09").center)
  tab.click(css(".company button", text: "Tomas"))
  expect tab.is_visible("No. 16,936") and sign_says(tab) == marta_and_tomas
  expect address_of(tab) == "/?breakfast=16936&with=21" and tab.is_focused("Tomas Reyes alone")
  expect hue_of(color_at(tab, hers)) == "gold"

  match each("follow", "back", "escape") {
    "follow" => {
      tab.click("Eamon")
      expect address_of(tab) == "/?breakfast=16937" and tab.texts(css("h2")) == ["Eamon Kemp"]
      expect tab.is_focused("Every breakfast")

      // The pair is forgotten, and doesn't come back with one of them.
      tab.click(css(".company button", text: "Tomas"))
      expect address_of(tab) == "/?breakfast=16936"
    }
    "back" => {
      tab.press("enter")
      expect address_of(tab) == "/?breakfast=16936" and tab.is_focused("Every breakfast")
      expect sign_says(tab).starts_with("Tomas's usual")
    }
    else => {
      tab.press("escape")
      expect address_of(tab) == "/" and tab.is_focused(css("h1"))
    }
  }
}

test "a pair's slip is headed by a full name, and ends with a first name that leads to the other" {
  set_time_limit(120s)
  tab = open_cafe(address: "/?breakfast=12890&with=5201")
  expect tab.texts(css(".whose, .company button")) == ["Marta Quill", "Tomas"]
  tab.click("Tomas")
  expect tab.is_visible("No. 12,889")
  expect tab.texts(css(".whose, .company button")) == ["Tomas Reyes", "Marta"]
  expect address_of(tab) == "/?breakfast=12889&with=21" and tab.is_focused("Tomas Reyes alone")
}

test "a dab, a row or a tag of either keeps the pair, and the bare board lets go of both" {
  set_time_limit(120s)
  tab = open_cafe(address: "/?breakfast=21&with=5201")
  his = dab_of("Tomas Reyes", "2000-09-05")
  click_at(tab, from_afar(his.center))
  expect tab.texts(css(".whose")) == ["Tomas Reyes"] and sign_says(tab) == marta_and_tomas

  // His slider is shorter than the place that hers has to go to.
  tab.click(css(".life .chapters li:nth-child(2) button"))
  expect tab.texts(css(".whose")) == ["Marta Quill"] and tab.value("Their mornings") == "283"
  expect sign_says(tab) == marta_and_tomas

  click_at(tab, tomass_tag)
  expect address_of(tab) == "/?breakfast=11000&with=21"
  click_at(tab, bare_board)
  expect address_of(tab) == "/" and sign_says(tab).starts_with("The Usual")
}

test "a click that's still held doesn't undo going back" {
  set_time_limit(120s)
  tab = open_cafe(address: "/?breakfast=21&with=5201")
  press_and_lift(tab, bare_board)
  tab.click("Marta Quill alone")
  wait(1s)
  expect address_of(tab) == "/?breakfast=21"
}
