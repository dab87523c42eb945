import test_tabs { BrowserTab, css }
import ../helpers { canvas, color_at, from_afar, hue_of, open_cafe, settle, sign_says }

// How many rows of pixels have some of the letter in the middle of the headline, on a phone.
fn headline_height(tab: BrowserTab) -> Int {
  tab.resize(390, 800)
  settle()
  var rows = 0
  for y in 34..74 {
    if List
        .filled_by(8, x => tab.color_at(canvas, 184.0 + 2.0 * F64(x), F64(y)))
        .any(it => it.r > 150) {
      rows += 1
    }
  }

  rows
}

test "on a phone, Marta & Pia is as tall as The Usual, and the back button has the full name"
    with test_tabs {
  set_time_limit(120s)
  tab = open_cafe(address: "/?breakfast=95482&with=21")
  theirs = headline_height(tab)
  expect sign_says(tab) == "Marta & Pia: 78 mornings together. 2025–2026."
  expect tab.texts(css(".back")) == ["Pia Reyes-Quill alone"]

  // Their full names would be about half as tall.
  tab.press_in(canvas, "escape")
  expect theirs >= 24 and (theirs - headline_height(tab)).abs() <= 1
}

// The first color that isn't the board's or the shading's, going down through the headline.
fn hue_at(tab: BrowserTab, x: F64) -> Str {
  column = List.filled_by(30, y => color_at(tab, from_afar(tab, Point(x, -280.0 + 2.0 * F64(y)))))
  hue_of(column.max_by(it => it.r) else panic("it has thirty"))
}

test "Marta is lettered in gold and Tomas in pink, whoever's slip it is" with test_tabs {
  set_time_limit(120s)
  tab = open_cafe(address: each("/?breakfast=12890&with=5201", "/?breakfast=12889&with=21"))
  expect sign_says(tab) == "Marta & Tomas: 65 mornings together. 2001–2002."
  expect [hue_at(tab, -68.0), hue_at(tab, 72.0)] == ["gold", "pink"]
}
