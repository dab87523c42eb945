import test_tabs { BoundingBox, BrowserTab, css }
import ../helpers { open_cafe }

with test_tabs

const firsts_chapters = css(".band:first-child .chapter")
const seconds_chapters = css(".band:last-child .chapter")

// The years that a box spans, going by its share of the chart's width.
fn years_of(tab: BrowserTab, box: BoundingBox) -> List<Text> {
  whole = tab.bounding_box(css(".bands"))
  [box.x, box.x + box.width].map(x => (1997.0 + 30.0 * (x - whole.x) / whole.width).to_fixed(1))
}

fn spans(tab: BrowserTab, target: Str) -> List<Text> {
  tab.bounding_boxes(target).map(box => years_of(tab, box).join("–"))
}

test "on the chart, Tomas's band ends where Marta's second coffee begins" {
  set_time_limit(120s)
  tab = open_cafe(address: "/?breakfast=21&with=5201")
  expect spans(tab, firsts_chapters) == [
    "1997.0–2002.4", "2002.4–2006.7", "2006.7–2011.2", "2011.2–2019.7", "2019.7–2022.2",
    "2022.2–2022.8", "2023.1–2027.0",
  ]
  expect spans(tab, css(".band .away")) == ["2022.8–2023.1"]
  expect spans(tab, seconds_chapters) == ["1998.8–2002.4"]
  expect spans(tab, css(".shared .spell")) == ["2001.2–2002.4"]
  expect tab.bounding_boxes(css(".band:last-child .guide")).map(box => years_of(tab, box)[0])
    == ["1998.8", "2002.4"]

  label = tab.bounding_box(css(".years span", text: "2010"))
  expect years_of(tab, BoundingBox { ..label, width: label.width / 2.0 })[1] == "2010.0"
}

test "two who never met still have a band each" {
  set_time_limit(120s)
  tab = open_cafe(address: "/?breakfast=5201")
  tab.type("Find someone else", "pia reyes")
  tab.press("enter")
  expect spans(tab, firsts_chapters) == ["1998.8–2002.4"]
  expect spans(tab, seconds_chapters) == ["2025.5–2027.0"]
  expect tab.count(css(".shared .spell")) == 0
}

test "on a phone, a pair's parts come in order, and none is too wide" {
  set_time_limit(120s)
  tab = open_cafe(address: "/?breakfast=25127&with=1949")
  tab.resize(each(320, 390), 740)
  expect not tab.overflows_horizontally(css("html, aside, .chart, .rows button"))
  tops = [".slip", ".chart", ".together", ".life"].map(part => tab.bounding_boxes(css(part))[0].y)
  expect tops == tops.sorted()
}

test "a screen reader is told the chart's dates and the slider's, and a chapter has a tooltip" {
  set_time_limit(120s)
  tab = open_cafe(address: "/?breakfast=21&with=5201")
  expect tab.name_of(css(".chart"))
    == "A chart of the thirty years. Marta Quill: Jan 1997 to Dec 2026. "
      + "Tomas Reyes: Oct 1998 to Jun 2002."
  expect tab.attribute("Their mornings", "aria-valuetext") == "Saturday 4 January 1997"
  expect tab.attribute(css(".band:first-child :nth-child(3 of .chapter)"), "title")
    == "two coffees and a very small pancake · Sep 2006 to Mar 2011"

  tab.visit("/?breakfast=31131&with=19865")
  expect tab.attribute(css(".band:last-child :nth-child(2 of .chapter)"), "title")
    == "a cocoa and toast, never collected · 16 Nov 2009 to 22 Jan 2010"
}
