import test_tabs { css, wait }
import ./helpers { address_of, dab_of, open_cafe, sign_says, slip_says }

with test_tabs

test "any of the other person's breakfasts opens the same pair" {
  set_time_limit(120s)
  tab = open_cafe(address: "/?breakfast=21&with={each(5201, 16936)}")
  expect sign_says(tab) == "Marta & Tomas: 65 mornings together. 2001–2002."
  expect tab.is_visible("No. 21") and address_of(tab) == "/?breakfast=21&with=5201"
}

test "a `with` that isn't another customer's breakfast is ignored, and so is one by itself" {
  set_time_limit(120s)
  tab = open_cafe()
  for other in ["16935", "0", "100001", "tomas", ""] {
    tab.visit("/?breakfast=21&with={other}")
    expect sign_says(tab).starts_with("Marta's usual") and address_of(tab) == "/?breakfast=21"
  }

  for query in ["with=5201", "breakfast=0&with=5201"] {
    tab.visit("/?{query}")
    expect sign_says(tab).starts_with("The Usual") and tab.count(css(".slip")) == 0
    expect address_of(tab) == "/"
  }
}

test "a link opens on its breakfast, and the address follows what's picked" {
  set_time_limit(120s)
  tab = open_cafe(address: "/?breakfast={dab_of("Iris Penhale", "2019-11-27").id + 1}")
  expect slip_says(tab) == ["A coffee and a bun with a candle", "Wednesday 27 November 2019"]
  tab.click("The morning after")
  wait(400ms)
  number = dab_of("Iris Penhale", "2019-12-03").id + 1
  expect tab.address() == "/?breakfast={number}" and tab.is_visible("No. {number.with_commas()}")
  tab.press("escape")
  wait(400ms)
  expect tab.address() == "/"
}

test "a link to a breakfast that was never served opens on the whole sign" {
  set_time_limit(120s)
  tab = open_cafe(address: "/?breakfast=100000")
  expect tab.is_visible("Thursday 31 December 2026")
  for number in ["0", "100001", "toast"] {
    tab.visit("/?breakfast={number}")
    expect sign_says(tab).starts_with("The Usual")
  }
}
