import test_tabs { BrowserTab, css, role }
import ../helpers { address_of, open_cafe, sign_says }

with test_tabs

fn offered_for(tab: BrowserTab, typed: Str) -> List<Text> {
  tab.type("Find a customer", typed)
  tab.texts(role(:option))
}

fn names_in(offered: [Text]) -> List<Text> { offered.map(it => it.words().list()[..2].join(" ")) }

test "the search ignores case and accents, and takes as little as one letter" {
  set_time_limit(120s)
  tab = open_cafe()
  expect names_in(offered_for(tab, "MÁRTA")) == ["Marta Quill"]
  expect names_in(offered_for(tab, "quïll")) == ["Marta Quill", "Pia Reyes-Quill"]
  offered = offered_for(tab, "a")
  expect names_in(offered[..3]) == ["Ewan Maddern", "Marta Quill", "Ruth Abara"]
  expect offered[8..] == ["2,036 more. Type more of the name."]
}

test "a customer can be found by part of their name, even after a life has been open" {
  set_time_limit(120s)
  tab = open_cafe()
  tab.click(css(".regulars li:nth-child(13) button"))
  tab.click("Every breakfast")
  tab.type("Find a customer", "zzz")
  expect tab.is_visible("Nobody of that name has been in.")
  tab.press("enter")
  expect sign_says(tab).starts_with("The Usual")
  tab.type("Find a customer", " MADDERN")
  expect tab.count(role(:option)) == 2
  tab.press("enter")
  expect sign_says(tab).starts_with("Ewan's usual: a tea & a kipper.")
}

test "spare spaces don't hide a customer from the search" {
  set_time_limit(120s)
  tab = open_cafe()
  for typed in ["Marta Quill ", " marta q", "marta  quill"] {
    expect (typed, offered_for(tab, typed)) == (typed, ["Marta Quill 1,534 mornings · 1997–2026"])
  }
}

test "the search and the heading keep the full name, and the sign has the first" {
  set_time_limit(120s)
  tab = open_cafe()
  expect offered_for(tab, "Quill")
    == ["Marta Quill 1,534 mornings · 1997–2026", "Pia Reyes-Quill 78 mornings · 2025–2026"]
  tab.click(css("[role=option]", showing: "Pia Reyes-Quill"))
  expect sign_says(tab).starts_with("Pia's usual: ") and tab.texts(css("h2")) == ["Pia Reyes-Quill"]
}

test "\"Basil\" offers the eight with most mornings, and says how many more there are" {
  set_time_limit(120s)
  tab = open_cafe()
  offered = offered_for(tab, "Basil")
  expect names_in(offered[..8]) == [
    "Basil Kim", "Basil Moss", "Basil Snow", "Basil Webb", "Basil Ford", "Basil Singh",
    "Basil Flint", "Basil Stone",
  ]
  expect offered[8..] == ["18 more. Type more of the name."]
  tab.press("enter")
  expect tab.texts(css("h2")) == ["Basil Kim"]
}

test "the line that says how many more there are can't be chosen" {
  set_time_limit(120s)
  tab = open_cafe()
  tab.type("Find a customer", "Basil")
  tab.point_at(css("[role=option]", showing: "18 more"), 20.0, 10.0)
  tab.pointer_down()
  tab.pointer_up()
  expect tab.count(css("h2")) == 0 and tab.is_focused("Find a customer")

  // Going up from the first name leads round to the eighth.
  tab.press("up")
  tab.press("enter")
  expect tab.texts(css("h2")) == ["Basil Stone"]
}

test "the search offers anyone else, even if they were never in together" {
  set_time_limit(120s)
  tab = open_cafe(address: "/?breakfast=5201")
  tab.type("Find someone else", "tomas")
  expect tab.is_visible("Nobody else of that name has been in.")
  tab.type("Find someone else", "marta")
  expect tab.texts(role(:option)) == ["Marta Quill 65 mornings together"]
  tab.type("Find someone else", "reyes")
  expect tab.texts(role(:option)) == ["Pia Reyes-Quill Never in together"]
  tab.press("enter")
  expect sign_says(tab) == "Tomas & Pia: Never in together."
  expect tab.is_visible("These two were never in together.") and tab.count(css(".together")) == 0
  expect tab.is_focused("Tomas Reyes alone")
}

test "Escape closes the search's list before it lets go of the life" {
  set_time_limit(120s)
  tab = open_cafe(address: "/?breakfast=5201")
  tab.type("Find someone else", "reyes")
  tab.press("escape")
  expect tab.count(role(:option)) == 0 and tab.is_focused("Find someone else")
  tab.press("escape")
  expect address_of(tab) == "/" and tab.is_focused(css("h1"))
}

test "the search goes by their own mornings, gives those together, and doesn't count oneself" {
  set_time_limit(120s)
  tab = open_cafe(address: "/?breakfast=21")
  tab.type("Find someone else", "Gil")
  expect tab.texts(role(:option))[..4] == [
    "Gil Cruz Never in together",
    "Gil Fenn Never in together",
    "Gil Singh Never in together",
    "Gil Kaur 219 mornings together",
  ]

  tab.visit("/?breakfast=43573")
  tab.type("Find someone else", "Basil")
  offered = tab.texts(role(:option))
  expect offered[0].starts_with("Basil Moss ") and offered[7].starts_with("Basil Rahman ")
  expect offered[8..] == ["17 more. Type more of the name."]
  expect not offered.any(it => it.starts_with("Basil Kim "))
}
