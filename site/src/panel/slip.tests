import test_tabs { BoundingBox, css, open_blank_tab }
import ../helpers { settle }

with test_tabs

fn is_inside(inner: BoundingBox, outer: BoundingBox) -> Bool {
  outer.x <= inner.x
    and inner.x + inner.width <= outer.x + outer.width
    and outer.y <= inner.y
    and inner.y + inner.height <= outer.y + outer.height
}

test "on a small phone, the slip holds its controls, and a finger can drag the slider to its end" {
  set_time_limit(120s)
  tab = open_blank_tab()
  tab.add_touch_screen()
  tab.set_reduced_motion(true)
  tab.visit(each("/?breakfast=21", "/?breakfast=21&with=5201"))
  for (width, height) in [(667, 375), (640, 360), (568, 320), (320, 568)] {
    tab.resize(width, height)
    tab.type("Their mornings", "0")
    settle()
    (slip, slider) = (tab.bounding_box(css(".slip")), tab.bounding_box("Their mornings"))
    expect slider.width >= 100.0 and slip.x + slip.width <= F64(width)
    expect tab.bounding_boxes(css(".slip :is(button, input)")).all(it => is_inside(it, slip))

    tab.finger_down("Their mornings", 8.0, slider.height / 2.0)
    tab.finger_move("Their mornings", slider.width, slider.height / 2.0)
    tab.finger_up()
    expect tab.is_visible("Saturday 26 December 2026")
  }
}
