import test_tabs { css }
import ../helpers { open_cafe, sign_says, slip_says }

with test_tabs

test "a regular can be chosen from the list" {
  set_time_limit(120s)
  tab = open_cafe()
  expect tab.texts(css(".regulars li:nth-child(13) .words > *"))
    == ["Samuel Okafor", "30 mornings · 1997–2026"]
  tab.click(css(".regulars li:nth-child(13) button"))
  expect sign_says(tab) == "Samuel's usual: two teas & two kippers. 24 mornings · 1997–2020."
}

test "choosing a regular opens the first morning of their commonest order" {
  set_time_limit(120s)
  tab = open_cafe()
  tab.click(css(".regulars button", showing: "Dennis Bulmer"))
  expect tab.is_visible("No. 66,758")
  expect slip_says(tab) == ["Half a grapefruit and a bacon roll", "Thursday 6 October 2016"]
  tab.type("Their mornings", "0")
  expect tab.is_visible("No. 5")

  tab.click("Every breakfast")
  tab.click(css(".regulars button", showing: "Noor Haddad"))
  expect tab.is_visible("No. 25,126") and tab.texts(css(".served .order")) == ["One coffee"]
}
