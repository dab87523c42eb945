import test_tabs { css }
import ../helpers { open_cafe, sign_says }

with test_tabs

// The cast's counts can be checked against their turns and a calendar.
test "every stretch that was kept warm is listed, the longest first" {
  set_time_limit(120s)
  tab = open_cafe()
  tab.click("Never collected")
  expect tab.texts(css(".stretches strong, .stretches small:first-of-type")) == [
    "Albert Finch",
    "63 mornings · a tea and toast, then toast",
    "Col Maddern",
    "50 mornings · a cocoa and toast",
    "Iris Penhale",
    "24 mornings · a coffee and toast",
    "Ewan Maddern",
    "15 mornings · a tea and a kipper",
    "Eamon Kemp",
    "7 mornings · a coffee and toast",
    "Yusuf Vance",
    "6 mornings · two teas and toast",
    "Dennis Bulmer",
    "5 mornings · a tea, a fry-up and toast",
    "Luca Bloom",
    "5 mornings · a coffee and toast",
    "Eamon Sato",
    "5 mornings · a coffee and toast",
    "Felix Singh",
    "4 mornings · a tea and toast",
  ]
}

test "a short stretch at the end of a life is still kept warm, and the tally agrees" {
  set_time_limit(120s)
  tab = open_cafe(address: "/?breakfast=24106")
  expect sign_says(tab).ends_with(" Kept warm for 4 mornings · 2004.")
  tab.press("escape")
  tab.click("Never collected")
  expect tab.has_text(
    css(".tally"),
    "Of the 238 orders that nobody came for, 54 were just forgotten.",
  )
}
