import test_tabs { BrowserTab, css, wait }
import ../helpers {
  address_of, bare_board, canvas, double_click_at, from_afar, glance_at, middle, open_cafe,
  sign_says,
}
import ../sign/point { Point }

with test_tabs

fn caption(tab: BrowserTab) -> List<Text> { tab.texts(css(".whereabouts")) }

test "close up, a caption says where you are, and going there and back keeps the pair" {
  set_time_limit(120s)
  link = "/?breakfast=21&with=5201"
  tab = open_cafe(address: link)
  tab.click("See the plate")
  expect caption(tab) == ["Stool 7 · Jan 1997"] and address_of(tab) == link
  tab.click("See the sign")
  expect caption(tab) == []
  double_click_at(tab, bare_board)
  wait(2s)
  expect tab.is_enabled("Zoom out") and tab.address() == link
  expect sign_says(tab).starts_with("Marta & Tomas")
}

test "the caption follows the view, needs no pick, and goes over the bare board" {
  set_time_limit(120s)
  tab = open_cafe(address: "/?breakfast=31131")
  tab.resize(320, 640)
  tab.click("See the plate")
  tab.press("escape")
  expect caption(tab) == ["The hatch · Jul 2006"]
  expect not tab.bounding_box(css(".whereabouts")).overlaps(tab.bounding_box("Zoom in"))

  for _ in 0..12 { tab.press_in(canvas, "up") }
  under = glance_at(tab, middle(tab))[2].words().list()
  expect under[1..3] != ["Jul", "2006"] and caption(tab) == ["The hatch · {under[1]} {under[2]}"]

  tab.resize(1280, 784)
  tab.click("Show all")
  for _ in 0..4 {
    double_click_at(tab, from_afar(Point(250.0, -200.0)))
    wait(600ms)
  }

  expect caption(tab) == []
}
