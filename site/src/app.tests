import test_tabs { css, wait }
import ./helpers { canvas, dab_of, open_cafe, sign_says }

with test_tabs

test "a link opens on its breakfast, and the address follows what's picked" {
  set_time_limit(120s)
  tab = open_cafe(address: "/?breakfast={dab_of("Iris Penhale", "2019-11-27").id + 1}")
  expect tab.texts(css(".served p"))
    == ["A coffee and a bun with a candle", "Wednesday 27 November 2019"]
  tab.click("The morning after")
  wait(400ms)
  number = dab_of("Iris Penhale", "2019-12-03").id + 1
  expect tab.address() == "/?breakfast={number}" and tab.is_visible("No. {number.with_commas()}")
  tab.press("escape")
  wait(400ms)
  expect tab.address() == "/"
}

test "a link to a breakfast that was never served opens on the whole sign" {
  set_time_limit(120s)
  tab = open_cafe(address: "/?breakfast=100000")
  expect tab.is_visible("Thursday 31 December 2026")
  for number in ["0", "100001", "toast"] {
    tab.visit("/?breakfast={number}")
    expect sign_says(tab).starts_with("The Usual")
  }
}

test "on a phone, the sign stays in view above a life" {
  set_time_limit(120s)
  tab = open_cafe()
  tab.resize(360, 740)
  tab.click(css(".regulars li:last-child button"))
  expect tab.texts(css("h2")) == ["The Gull"] and tab.is_focused("Every breakfast")
  expect not tab.overflows_horizontally(css("html"))
    and not tab.overflows_horizontally(css("aside"))
  sign = tab.bounding_box(canvas)
  expect sign.y == 0.0 and sign.height <= tab.bounding_box(css("h2")).y < 500.0
}

test "clicking about at random breaks nothing" {
  set_time_limit(300s)
  open_cafe().run_random_steps(40)
}
