import test_tabs
import ../helpers { color_at, from_afar, open_cafe }

with test_tabs

test "her eyelids are lowered and her mouth is shut at an order that nobody collected" {
  set_time_limit(120s)
  (number, is_sad) = each((24_106, true), (21, false))
  tab = open_cafe(address: "/?breakfast={number}")

  // Even when dimmed, a lid is reddish, and the white of an eye isn't.
  for eye in anatomy.eyes {
    upper_eye = color_at(tab, from_afar(eye - Point(0.0, 8.0)))
    expect (upper_eye.r > upper_eye.g) == is_sad
  }

  // An open mouth is ink.
  corner_of_mouth = color_at(tab, from_afar(Point(-7.0, -36.0)))
  expect (corner_of_mouth.r < 30) == not is_sad
}
