import test_tabs { wait }
import ../helpers { dab_of, from_afar, glance_at, open_cafe, press_and_lift }

with test_tabs

test "the zoom button closes in on the picked breakfast" {
  set_time_limit(120s)
  tab = open_cafe()
  pixel = from_afar(dab_of("Walter Pym", "2015-04-15").center)
  press_and_lift(tab, pixel)
  wait(each(0ms, 600ms))
  for _ in 0..5 { tab.click("Zoom in") }
  expect glance_at(tab, pixel)
    == ["Walter Pym", "a tea and a very small sausage", "15 Apr 2015 · stool 1"]
}
