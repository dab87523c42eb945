import test_tabs { BrowserTab, css, wait }
import ../helpers {
  bare_board, canvas, click_at, dab_of, double_click_at, forehead, from_afar, glance_at,
  martas_first, martas_pancake_tag, open_cafe, press_and_lift, sign_says,
}
import ../sign/point { Point }

with test_tabs

test "the board is bare where these tests take it to be, with one life or a pair" {
  set_time_limit(120s)
  tab = open_cafe(address: each("/", "/?breakfast=21", "/?breakfast=21&with=5201"))
  expect glance_at(tab, bare_board) == [] and glance_at(tab, forehead).size == 3
}

test "a dab is the same breakfast at every zoom" {
  set_time_limit(120s)
  tab = open_cafe()
  pixel = from_afar(dab_of("Marta Quill", "2008-05-10").center)
  hers: List<Text> = [
    "Marta Quill",
    "two coffees and a very small pancake",
    "10 May 2008 · stool 7",
  ]
  click_at(tab, pixel)
  for _ in 0..6 {
    expect glance_at(tab, pixel) == hers
    double_click_at(tab, pixel)
    wait(600ms)
    expect tab.is_visible("Saturday 10 May 2008")
  }

  expect tab.is_disabled("Zoom in") and glance_at(tab, pixel) == hers
  tab.hover("See the sign")
  expect tab.count(css(".glance")) == 0
}

type Means = double_click | slow_double_click | double_tap | wheel | pinch | keys | buttons

fn zoom_in(tab: BrowserTab, means: Means, pixel: Point) {
  match means {
    :double_click => double_click_at(tab, pixel)
    :slow_double_click => {
      press_and_lift(tab, pixel)
      wait(500ms)
      press_and_lift(tab, pixel)
    }
    :double_tap => for wobble in [0.0, 9.0] {
      tab.finger_down(canvas, pixel.x + wobble, pixel.y)
      wait(100ms)
      tab.finger_up()
    }
    :wheel => {
      tab.point_at(canvas, pixel.x, pixel.y)
      tab.scroll_by(canvas, 0.0, -200.0)
    }
    :pinch => {
      tab.finger_down(canvas, pixel.x, pixel.y)
      tab.finger_down(canvas, pixel.x + 40.0, pixel.y, finger: 2)
      tab.finger_move(canvas, pixel.x + 90.0, pixel.y, finger: 2)
      tab.finger_up(finger: 2)
      tab.finger_up()
    }
    :keys => for key in ["+", "+", "-"] { tab.press_in(canvas, key) }
    :buttons => for label in ["Zoom in", "Zoom in", "Zoom out"] { tab.click(label) }
  }
}

// The filter is the chosen tab, or while a life is open, the way back.
fn looking_at(tab: BrowserTab) -> List<Text> {
  tab.texts(css(".serial, .back, [role=tab][aria-selected=true]")) + [sign_says(tab), tab.address()]
}

test "zooming by any means, at any kind of place, leaves the pick and the filter alone" {
  set_time_limit(300s)
  tab = open_cafe()
  (hers, his) = (dab_of("Marta Quill", "2015-05-09"), dab_of("Walter Pym", "2015-04-15"))
  tab.click(each("Every breakfast", "Never collected"))
  if each(false, true) {
    click_at(tab, from_afar(dab_of("Marta Quill", "1999-05-08").center))
    expect sign_says(tab) == martas_first
  }

  wait(1s)
  before = looking_at(tab)
  for place in [bare_board, from_afar(hers.center), from_afar(his.center), martas_pancake_tag] {
    for means in Means.all {
      zoom_in(tab, means, place)
      wait(1s)
      expect (means, tab.is_enabled("Zoom out"), looking_at(tab)) == (means, true, before)
      tab.click("Show all")
    }
  }
}

test "zooming by any means leaves a pair alone, even on the board or a stranger's dab" {
  set_time_limit(300s)
  tab = open_cafe(address: "/?breakfast=21&with=5201")
  place = each(bare_board, forehead)
  before = looking_at(tab)
  for means in Means.all {
    zoom_in(tab, means, place)
    wait(1s)
    expect (means, tab.is_enabled("Zoom out"), looking_at(tab)) == (means, true, before)
    tab.click("Show all")
  }
}

test "going to the plate and back leaves the pick and the filter alone" {
  set_time_limit(120s)
  tab = open_cafe()
  tab.click("Never collected")
  tab.click(css(".stretches li:first-child button"))
  wait(1s)
  before = looking_at(tab)
  for button in ["See the sign", "See the plate", "Show all"] {
    tab.click(button)
    wait(1s)
    expect looking_at(tab) == before
  }
}
