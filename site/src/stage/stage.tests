import test_tabs { BrowserTab, css, wait }
import ../helpers {
  address_of, bare_board, canvas, click_at, color_at, dab_of, double_click_at, forehead, from_afar,
  glance_at, is_octopus, middle, open_cafe, press_and_lift, sign_says,
}
import ../sign/point { Point }

with test_tabs

const martas_pancake_tag = from_afar(Point(220.0, 100.0))
const martas_first = "Marta's usual: one coffee. 283 mornings · 1997–2002."

test "the board is bare where these tests take it to be, with one life or a pair" {
  set_time_limit(120s)
  tab = open_cafe(address: each("/", "/?breakfast=21", "/?breakfast=21&with=5201"))
  expect glance_at(tab, bare_board) == [] and glance_at(tab, forehead).size == 3
}

test "a dab is the same breakfast at every zoom" {
  set_time_limit(120s)
  tab = open_cafe()
  pixel = from_afar(dab_of("Marta Quill", "2008-05-10").center)
  hers: List<Text> = [
    "Marta Quill",
    "two coffees and a very small pancake",
    "10 May 2008 · stool 7",
  ]
  click_at(tab, pixel)
  for _ in 0..6 {
    expect glance_at(tab, pixel) == hers
    double_click_at(tab, pixel)
    wait(600ms)
    expect tab.is_visible("Saturday 10 May 2008")
  }

  expect tab.is_disabled("Zoom in") and glance_at(tab, pixel) == hers
  tab.hover("See the sign")
  expect tab.count(css(".glance")) == 0
}

test "a pinch that's interrupted picks nothing, and the next tap still works" {
  set_time_limit(120s)
  tab = open_cafe()
  center = middle(tab)
  tab.finger_down(canvas, center.x - 20.0, center.y)
  tab.finger_down(canvas, center.x + 20.0, center.y, finger: 2)
  tab.finger_move(canvas, center.x + 120.0, center.y, finger: 2)
  tab.cancel_touch()
  expect tab.is_enabled("Zoom out") and sign_says(tab).starts_with("The Usual")
  tab.finger_down(canvas, center.x, center.y)
  tab.finger_up()
  wait(500ms)
  expect tab.count(css(".slip")) == 1
}

test "Enter picks the breakfast in the middle, and leaves the keys with the sign" {
  set_time_limit(120s)
  tab = open_cafe()
  name = glance_at(tab, middle(tab))[0]
  tab.press_in(canvas, "enter")
  expect tab.texts(css("h2")) == [name] and tab.is_focused(canvas)
  tab.press("escape")
  expect tab.count(css(".slip")) == 0 and tab.is_focused(canvas)
}

test "the zoom button closes in on the picked breakfast" {
  set_time_limit(120s)
  tab = open_cafe()
  pixel = from_afar(dab_of("Walter Pym", "2015-04-15").center)
  press_and_lift(tab, pixel)
  wait(each(0ms, 600ms))
  for _ in 0..5 { tab.click("Zoom in") }
  expect glance_at(tab, pixel)
    == ["Walter Pym", "a tea and a very small sausage", "15 Apr 2015 · stool 1"]
}

test "a double click on the bare board keeps Marta's trail" {
  set_time_limit(120s)
  tab = open_cafe(address: "/?breakfast=21")
  double_click_at(tab, bare_board)
  wait(2s)
  expect tab.is_enabled("Zoom out") and sign_says(tab) == martas_first
  expect tab.is_visible("No. 21") and tab.address() == "/?breakfast=21"
}

test "a double click on her paint picks nobody, with the filter off or on" {
  set_time_limit(120s)
  tab = open_cafe()
  double_click_at(tab, forehead)
  wait(2s)
  expect tab.is_enabled("Zoom out") and sign_says(tab).starts_with("The Usual")
  expect tab.address() == "/" and is_octopus(color_at(tab, forehead))

  tab.click("Never collected")
  double_click_at(tab, from_afar(dab_of("Walter Pym", "2015-04-15").center))
  wait(2s)
  expect tab.is_enabled("Zoom out") and tab.address() == "/"
  expect sign_says(tab) == "Kept warm: in case they come. 238 orders that nobody collected."
}

test "a single click picks, or lets go, within 0.6 seconds" {
  set_time_limit(120s)
  tab = open_cafe(address: "/?breakfast=21")
  his = dab_of("Walter Pym", "2015-04-15")
  click_at(tab, from_afar(his.center))
  expect tab.is_visible("No. {(his.id + 1).with_commas()}")
  wait(2s)
  click_at(tab, bare_board)
  expect tab.count(css(".slip")) == 0 and tab.is_disabled("Zoom out")
}

type Means = double_click | slow_double_click | double_tap | wheel | pinch | keys | buttons

fn zoom_in(tab: BrowserTab, means: Means, pixel: Point) {
  match means {
    :double_click => double_click_at(tab, pixel)
    :slow_double_click => {
      press_and_lift(tab, pixel)
      wait(500ms)
      press_and_lift(tab, pixel)
    }
    :double_tap => for wobble in [0.0, 9.0] {
      tab.finger_down(canvas, pixel.x + wobble, pixel.y)
      wait(100ms)
      tab.finger_up()
    }
    :wheel => {
      tab.point_at(canvas, pixel.x, pixel.y)
      tab.scroll_by(canvas, 0.0, -200.0)
    }
    :pinch => {
      tab.finger_down(canvas, pixel.x, pixel.y)
      tab.finger_down(canvas, pixel.x + 40.0, pixel.y, finger: 2)
      tab.finger_move(canvas, pixel.x + 90.0, pixel.y, finger: 2)
      tab.finger_up(finger: 2)
      tab.finger_up()
    }
    :keys => for key in ["+", "+", "-"] { tab.press_in(canvas, key) }
    :buttons => for label in ["Zoom in", "Zoom in", "Zoom out"] { tab.click(label) }
  }
}

// The filter is the chosen tab, or while a life is open, the way back.
fn looking_at(tab: BrowserTab) -> List<Text> {
  tab.texts(css(".serial, .back, [role=tab][aria-selected=true]")) + [sign_says(tab), tab.address()]
}

test "zooming by any means, at any kind of place, leaves the pick and the filter alone" {
  set_time_limit(300s)
  tab = open_cafe()
  (hers, his) = (dab_of("Marta Quill", "2015-05-09"), dab_of("Walter Pym", "2015-04-15"))
  tab.click(each("Every breakfast", "Never collected"))
  if each(false, true) {
    click_at(tab, from_afar(dab_of("Marta Quill", "1999-05-08").center))
    expect sign_says(tab) == martas_first
  }

  wait(1s)
  before = looking_at(tab)
  for place in [bare_board, from_afar(hers.center), from_afar(his.center), martas_pancake_tag] {
    for means in Means.all {
      zoom_in(tab, means, place)
      wait(1s)
      expect (means, tab.is_enabled("Zoom out"), looking_at(tab)) == (means, true, before)
      tab.click("Show all")
    }
  }
}

test "zooming by any means leaves a pair alone, even on the board or a stranger's dab" {
  set_time_limit(300s)
  tab = open_cafe(address: "/?breakfast=21&with=5201")
  place = each(bare_board, forehead)
  before = looking_at(tab)
  for means in Means.all {
    zoom_in(tab, means, place)
    wait(1s)
    expect (means, tab.is_enabled("Zoom out"), looking_at(tab)) == (means, true, before)
    tab.click("Show all")
  }
}

test "going to the plate and back leaves the pick and the filter alone" {
  set_time_limit(120s)
  tab = open_cafe()
  tab.click("Never collected")
  tab.click(css(".stretches li:first-child button"))
  wait(1s)
  before = looking_at(tab)
  for button in ["See the sign", "See the plate", "Show all"] {
    tab.click(button)
    wait(1s)
    expect looking_at(tab) == before
  }
}

test "a click picks what was under it, though the sign and the pointer then move" {
  set_time_limit(120s)
  tab = open_cafe(address: "/?breakfast=21")
  press_and_lift(tab, martas_pancake_tag)
  zoom_in(tab, :wheel, forehead)
  wait(600ms)
  expect tab.is_visible("No. 62,433")
}

test "a click still counts if a double click elsewhere follows at once" {
  set_time_limit(120s)
  tab = open_cafe()
  press_and_lift(tab, from_afar(dab_of("Walter Pym", "2015-04-15").center))
  double_click_at(tab, forehead)
  wait(2s)
  expect tab.is_enabled("Zoom out") and tab.is_visible("Wednesday 15 April 2015")
}

test "a click doesn't undo a choice that's made just after it" {
  set_time_limit(120s)
  tab = open_cafe()
  for (button, words) in [
    (css(".regulars li:first-child button"), "Marta's usual: one coffee."),
    (css(".chapters li:nth-child(2) button"), "Marta's usual: two coffees."),
    (css(".back"), "The Usual"),
    (css("[role=tab]", text: "Never collected"), "Kept warm"),
    (css(".stretches li:first-child button"), "Albert's usual"),
  ] {
    press_and_lift(tab, forehead)
    tab.click(button)
    wait(1s)
    expect sign_says(tab).starts_with(words)
  }
}

fn caption(tab: BrowserTab) -> List<Text> { tab.texts(css(".whereabouts")) }

test "close up, a caption says where you are, and going there and back keeps the pair" {
  set_time_limit(120s)
  link = "/?breakfast=21&with=5201"
  tab = open_cafe(address: link)
  tab.click("See the plate")
  expect caption(tab) == ["Stool 7 · Jan 1997"] and address_of(tab) == link
  tab.click("See the sign")
  expect caption(tab) == []
  double_click_at(tab, bare_board)
  wait(2s)
  expect tab.is_enabled("Zoom out") and tab.address() == link
  expect sign_says(tab).starts_with("Marta & Tomas")
}

test "the caption follows the view, needs no pick, and goes over the bare board" {
  set_time_limit(120s)
  tab = open_cafe(address: "/?breakfast=31131")
  tab.resize(320, 640)
  tab.click("See the plate")
  tab.press("escape")
  expect caption(tab) == ["The hatch · Jul 2006"]
  expect not tab.bounding_box(css(".whereabouts")).overlaps(tab.bounding_box("Zoom in"))

  for _ in 0..12 { tab.press_in(canvas, "up") }
  under = glance_at(tab, middle(tab))[2].words().list()
  expect under[1..3] != ["Jul", "2006"] and caption(tab) == ["The hatch · {under[1]} {under[2]}"]

  tab.resize(1280, 784)
  tab.click("Show all")
  for _ in 0..4 {
    double_click_at(tab, from_afar(Point(250.0, -200.0)))
    wait(600ms)
  }

  expect caption(tab) == []
}

test "Enter lets go when no dab is near the middle" {
  set_time_limit(120s)
  tab = open_cafe(address: "/?breakfast=21")
  for _ in 0..3 {
    double_click_at(tab, Point(778.0, 166.0))
    wait(1s)
  }

  expect tab.is_visible("No. 21") and sign_says(tab) == martas_first
  tab.press_in(canvas, "enter")
  expect address_of(tab) == "/" and tab.count(css(".slip")) == 0
}
