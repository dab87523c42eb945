import test_tabs { wait }
import ./helpers { canvas, color_at, from_afar, is_octopus, middle, open_cafe }
import ./sign/point { Point }

with test_tabs

test "a drag carries the sign along, and the wheel zooms in on what's under the pointer" {
  set_time_limit(120s)
  tab = open_cafe()
  center = middle(tab)
  below = Point(0.0, 40.0)
  pupil = from_afar(Point(-29.0, -59.0))
  expect color_at(tab, pupil).r < 60 and is_octopus(color_at(tab, center + Point(9.0, 0.0)))

  tab.click("Zoom in")
  enlarged = center + (pupil - center) * 2.0
  tab.point_at(canvas, enlarged.x, enlarged.y)
  tab.pointer_down()
  tab.point_at(canvas, center.x, center.y)
  tab.pointer_up()
  expect color_at(tab, center).r < 60 and is_octopus(color_at(tab, center + below))

  for _ in 0..5 { tab.scroll_by(canvas, 0.0, -200.0) }
  expect color_at(tab, center).r < 60 and color_at(tab, center + below).r < 60
  tab.click("Show all")
  expect tab.is_disabled("Zoom out") and color_at(tab, pupil).r < 60
}

test "her paint is there at every zoom, once it has had time to sharpen" {
  set_time_limit(120s)
  tab = open_cafe()
  for _ in 0..4 {
    tab.click("Zoom in")
    wait(500ms)

    // A little of the undercoat shows between the dabs.
    samples = List.filled_by(10, step => color_at(tab, middle(tab) - Point(0.0, 7.0 * F64(step))))
    expect samples.count(color => is_octopus(color)) >= 7
  }
}
