import test_tabs { BrowserTab, css, wait }
import ../helpers { address_of, bare_board, open_cafe, press_and_lift, sign_says }

with test_tabs

// Each row's name and count.
fn listed(tab: BrowserTab) -> List<Text> {
  counts = tab.texts(css(".companions small"))
  names = tab.texts(css(".companions strong"))
  List.filled_by(names.size, at => "{names[at]} {counts[at].cut(' ').0}")
}

fn row_of(name: Str) -> Text { css(".companions button", showing: name) }

test "choosing Tomas from Marta's list makes a pair, keeps her slip and shows the whole sign" {
  set_time_limit(120s)
  tab = open_cafe(address: "/?breakfast=21")
  expect listed(tab) == [
    "Eamon Kemp 613", "Jory Alder 470", "Gil Kaur 219", "Cecil Bell 114", "Pia Reyes-Quill 78",
    "Tomas Reyes 65", "Iris Penhale 30",
  ]
  expect tab.texts(css(".companions small"))[5] == "65 mornings · Mar 2001 to Jun 2002"

  tab.click("See the plate")
  tab.press_in(row_of("Tomas Reyes"), "enter")
  expect tab.is_visible("No. 21") and address_of(tab) == "/?breakfast=21&with=5201"
  expect tab.is_focused("Marta Quill alone") and tab.is_disabled("Zoom out")
  expect sign_says(tab) == "Marta & Tomas: 65 mornings together. 2001–2002."
}

test "Col's list stops at eight and settles a tie, and orders kept warm aren't mornings together" {
  set_time_limit(120s)
  tab = open_cafe(address: "/?breakfast=31131")
  expect listed(tab) == [
    "Ewan Maddern 880", "Kit Lind 176", "Agnes Bloom 176", "Fern Fenn 176", "Chidi Mace 176",
    "Hattie Pike 151", "Gil Singh 145", "Mabel Flint 5",
  ]
  tab.click(row_of("Ewan Maddern"))
  expect tab.texts(css(".together .when")) == ["880 mornings · Jul 2006 to Nov 2009"]
}

test "a sentence takes the place of an empty list" {
  set_time_limit(120s)
  tab = open_cafe(address: "/?breakfast=1325")
  expect tab.texts(css("h2")) == ["Una Birch"] and listed(tab) == []
  expect tab.is_visible("Nobody was in with them on three mornings or more.")
  expect tab.is_visible("Find someone else")
}

test "a held click doesn't undo a pair, and letting go of one brings back the filter" {
  set_time_limit(120s)
  tab = open_cafe()
  tab.click("Never collected")
  tab.click(css(".stretches button", showing: "Col Maddern"))
  tab.click("Show all")
  press_and_lift(tab, bare_board)
  tab.click(row_of("Ewan Maddern"))
  wait(1s)
  expect sign_says(tab).starts_with("Ewan & Col")
  tab.press("escape")
  expect sign_says(tab).starts_with("Kept warm")
}
