import test_tabs { BrowserTab, role }
import ../helpers { open_cafe }

with test_tabs

fn offered_for(tab: BrowserTab, typed: Str) -> List<Text> {
  tab.type("Find a customer", typed)
  tab.texts(role(:option))
}

fn names_in(offered: [Text]) -> List<Text> { offered.map(it => it.words().list()[..2].join(" ")) }

test "the search ignores case and accents, and takes as little as one letter" {
  set_time_limit(120s)
  tab = open_cafe()
  expect names_in(offered_for(tab, "MÁRTA")) == ["Marta Quill"]
  expect names_in(offered_for(tab, "quïll")) == ["Marta Quill", "Pia Reyes-Quill"]
  offered = offered_for(tab, "a")
  expect names_in(offered[..3]) == ["Ewan Maddern", "Marta Quill", "Ruth Abara"]
  expect offered[8..] == ["2,036 more. Type more of the name."]
}
