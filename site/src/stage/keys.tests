import test_tabs { css, wait }
import ../helpers {
  address_of, canvas, double_click_at, glance_at, martas_first, middle, open_cafe, sign_says,
}
import ../sign/point { Point }

with test_tabs

test "Enter picks the breakfast in the middle, and leaves the keys with the sign" {
  set_time_limit(120s)
  tab = open_cafe()
  name = glance_at(tab, middle(tab))[0]
  tab.press_in(canvas, "enter")
  expect tab.texts(css("h2")) == [name] and tab.is_focused(canvas)
  tab.press("escape")
  expect tab.count(css(".slip")) == 0 and tab.is_focused(canvas)
}

test "Enter lets go when no dab is near the middle" {
  set_time_limit(120s)
  tab = open_cafe(address: "/?breakfast=21")
  for _ in 0..3 {
    double_click_at(tab, Point(778.0, 166.0))
    wait(1s)
  }

  expect tab.is_visible("No. 21") and sign_says(tab) == martas_first
  tab.press_in(canvas, "enter")
  expect address_of(tab) == "/" and tab.count(css(".slip")) == 0
}

test "the keys zoom in and all the way out" {
  set_time_limit(120s)
  tab = open_cafe()
  tab.press_in(canvas, "+")
  expect tab.is_enabled("Zoom out")
  tab.press("0")
  expect tab.is_disabled("Zoom out")
}
