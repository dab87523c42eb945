import test_tabs { BrowserTab, css, open_blank_tab, wait }
import ./helpers {
  canvas, color_at, double_click_at, forehead, from_afar, glance_at, is_octopus, middle,
}
import ./sign/point { Point }

with test_tabs

const newest_paint = Point(-4.0, -172.0)

fn open_with_motion(address: Str = "/") -> BrowserTab {
  tab = open_blank_tab()
  tab.resize(1280, 784)
  tab.set_frame_rate(10)
  tab.visit(address)
  tab
}

test "she's painted from the oldest dab to the newest, and the oldest are paler" {
  set_time_limit(120s)
  tab = open_with_motion()
  (chin, crown) = (from_afar(Point(0.0, -10.0)), from_afar(newest_paint))
  wait(2s)
  expect is_octopus(color_at(tab, chin)) and not is_octopus(color_at(tab, crown))
  expect tab.count(css(".so-far")) == 1
  wait(3s)
  expect is_octopus(color_at(tab, crown)) and tab.count(css(".so-far")) == 0
  expect color_at(tab, chin).g > color_at(tab, crown).g + 30
}

test "zooming finishes the painting at once, and quick presses add up" {
  set_time_limit(120s)
  tab = open_with_motion()
  wait(500ms)
  for _ in 0..9 { tab.click("Zoom in") }
  wait(1s)
  expect tab.is_disabled("Zoom in") and tab.count(css(".so-far")) == 0
  tab.press_in(canvas, "0")
  wait(200ms)
  expect is_octopus(color_at(tab, from_afar(newest_paint)))
}

test "a hand on the sign stops a flight" {
  set_time_limit(120s)
  tab = open_with_motion()
  tab.click(css(".regulars li:first-child button"))
  tab.click("See the plate")
  wait(500ms)
  tab.point_at(canvas, middle(tab).x, 300.0)
  tab.pointer_down()
  tab.point_at(canvas, middle(tab).x, 360.0)
  tab.pointer_up()
  wait(2s)
  expect tab.is_visible("See the plate") and tab.is_visible("Saturday 4 January 1997")
}

test "a double click just after \"See the plate\" zooms in on what it fell on" {
  set_time_limit(120s)
  tab = open_with_motion(address: "/?breakfast=62433")
  tab.click("See the plate")
  wait(100ms)
  double_click_at(tab, forehead)
  wait(500ms)
  tab.point_at(canvas, forehead.x + 1.0, forehead.y)
  expect tab.has_text(css(".glance"), "the hatch") and tab.is_visible("See the plate")
}

const later_chapter = css(".chapters li:nth-child(3) button")

// Each button's flight is left to finish, but for the last, which is under way for this long.
fn in_flight(buttons: [Text], time: Duration) -> BrowserTab {
  tab = open_with_motion(address: "/?breakfast=21")
  for at, button in buttons {
    tab.click(button)
    wait(if at == buttons.size - 1 { time } else { 2s })
  }

  tab
}

test "in any kind of flight, what's under a double click stays under it" {
  set_time_limit(300s)
  tab = match each(0..4) {
    0 => in_flight(["See the plate"], 1s)
    1 => in_flight(["See the plate", "See the sign"], 400ms)
    2 => in_flight(["See the plate", later_chapter], 200ms)
    else => in_flight(["See the plate", "Zoom out"], 100ms)
  }

  pixel = middle(tab) - Point(90.0, 0.0)
  double_click_at(tab, pixel)
  under = glance_at(tab, pixel)
  wait(2s)
  expect under.size == 3 and glance_at(tab, pixel) == under
}

test "on the way to a plate, no zoom button loses it" {
  set_time_limit(300s)
  tab = in_flight(["See the plate", later_chapter], each(0ms, 200ms))
  tab.click(each("Zoom in", "Zoom out"))
  wait(1s)
  expect glance_at(tab, middle(tab))
    == ["Marta Quill", "two coffees and a very small pancake", "16 Sep 2006 · stool 7"]
}

test "\"Show all\" shows all, though the phone is turned on the way" {
  set_time_limit(120s)
  tab = open_with_motion()
  tab.resize(844, 390)
  tab.press_in(canvas, "+")
  tab.click("Show all")
  wait(300ms)
  tab.resize(390, 844)
  wait(2s)
  expect tab.is_disabled("Show all")
}

test "any flight ends in the same place, whether the window changes during it or after" {
  set_time_limit(300s)
  button = each("See the sign", "Zoom out", later_chapter)
  ends = [100ms, 2s].map(time => {
    tab = in_flight(["See the plate", button], time)
    tab.resize(900, 500)
    wait(2s)
    glance_at(tab, middle(tab) - Point(0.0, 70.0))
  })

  expect ends[0].size == 3 and ends[0] == ends[1]
}
