import test_tabs { css, role }
import ../cafe/history
import ../helpers { color_at, dab_of, forehead, from_afar, is_dim, open_cafe, settle, sign_says }
import ../sign/laid_out { whole_sign }
import ../sign/point { Point }
import ../sign/spotlight
import ../sign/tags

with test_tabs

test "a regular can be chosen from the list, or found by part of their name" {
  set_time_limit(120s)
  tab = open_cafe()
  expect tab.texts(css(".regulars li:nth-child(13) .words > *"))
    == ["Samuel Okafor", "30 mornings · 1997–2026"]
  tab.click(css(".regulars li:nth-child(13) button"))
  expect sign_says(tab) == "Samuel's usual: two teas & two kippers. 24 mornings · 1997–2020."
  tab.click("Every breakfast")

  tab.type("Find a customer", "zzz")
  expect tab.is_visible("Nobody of that name has been in.")
  tab.press("enter")
  expect sign_says(tab).starts_with("The Usual")
  tab.type("Find a customer", " MADDERN")
  expect tab.count(role(:option)) == 2
  tab.press("enter")
  expect sign_says(tab).starts_with("Ewan's usual: a tea & a kipper.")
}

test "spare spaces don't hide a customer from the search" {
  set_time_limit(120s)
  tab = open_cafe()
  for typed in ["Marta Quill ", " marta q", "marta  quill"] {
    tab.type("Find a customer", typed)
    expect (typed, tab.texts(role(:option))) == (typed, ["Marta Quill 1,534 mornings · 1997–2026"])
  }
}

test "the filter lights what nobody collected, and leads to the weeks of Albert's toast" {
  set_time_limit(120s)
  tab = open_cafe()
  tab.click("Never collected")
  total = history.thirty_years().ledger.breakfasts.count(it => not it.is_collected)
  expect sign_says(tab) == "Kept warm: in case they come. {total} orders that nobody collected."
  expect color_at(tab, from_afar(dab_of("Albert Finch", "2014-03-01").center)).b > 230
  expect is_dim(color_at(tab, from_afar(dab_of("Albert Finch", "2005-05-01").center)))

  counts =
    tab.texts(css(".stretches small:first-of-type")).filter_map(text => text.cut(' ').0.to_int())
  expect tab.has_text(
    css(".tally"),
    "the {total} orders that nobody came for, {total - counts.sum()} were",
  )
  expect tab.texts(css(".stretches li:first-child .words > *"))
    == ["Albert Finch", "63 mornings · a tea and toast, then toast", "3 Feb 2014 to 6 Apr 2014"]

  tab.click(css(".stretches li:first-child button"))
  expect tab.texts(css(".served p")) == ["Toast", "Thursday 6 March 2014", "Never collected"]
  expect sign_says(tab) == "Albert's usual: toast. Kept warm for 49 mornings · 2014."
  tab.press("escape")
  expect sign_says(tab).starts_with("Kept warm")
  tab.click("Every breakfast")
  settle()
  expect not is_dim(color_at(tab, forehead))
}

// The cast's counts can be checked against their turns and a calendar.
test "every stretch that was kept warm is listed, the longest first" {
  set_time_limit(120s)
  tab = open_cafe()
  tab.click("Never collected")
  expect tab.texts(css(".stretches strong, .stretches small:first-of-type")) == [
    "Albert Finch",
    "63 mornings · a tea and toast, then toast",
    "Col Maddern",
    "50 mornings · a cocoa and toast",
    "Iris Penhale",
    "24 mornings · a coffee and toast",
    "Ewan Maddern",
    "15 mornings · a tea and a kipper",
    "Eamon Kemp",
    "7 mornings · a coffee and toast",
    "Yusuf Vance",
    "6 mornings · two teas and toast",
    "Dennis Bulmer",
    "5 mornings · a tea, a fry-up and toast",
    "Luca Bloom",
    "5 mornings · a coffee and toast",
    "Eamon Sato",
    "5 mornings · a coffee and toast",
    "Felix Singh",
    "4 mornings · a tea and toast",
  ]
}

test "the search and the heading keep the full name, and the sign has the first" {
  set_time_limit(120s)
  tab = open_cafe()
  tab.type("Find a customer", "Quill")
  expect tab.texts(role(:option))
    == ["Marta Quill 1,534 mornings · 1997–2026", "Pia Reyes-Quill 78 mornings · 2025–2026"]
  tab.click(css("[role=option]", showing: "Pia Reyes-Quill"))
  expect sign_says(tab).starts_with("Pia's usual: ") and tab.texts(css("h2")) == ["Pia Reyes-Quill"]
}

test "the filter has four tags with first names, beside a list of full names" {
  set_time_limit(120s)
  tab = open_cafe()
  tab.click("Never collected")
  expect tab.texts(css(".stretches strong"))[..4]
    == ["Albert Finch", "Col Maddern", "Iris Penhale", "Ewan Maddern"]

  // The tags are only paint, so their places are worked out here, and then found on the page.
  (cafe, dabs) = whole_sign()
  all = tags.tie(spotlight.on_uncollected(cafe), dabs, 1.0)
  expect all.map(it => it.tag.text).sorted() == ["Albert", "Col", "Ewan", "Iris"]
  for box in all.map(it => it.box(dabs.center(it.tag.id))) {
    expect color_at(tab, from_afar(Point(box.left + 3.0, box.bottom - 12.0))).b > 230
  }
}

test "\"Basil\" offers the eight with most mornings, and says how many more there are" {
  set_time_limit(120s)
  tab = open_cafe()
  tab.type("Find a customer", "Basil")
  offered = tab.texts(role(:option))
  expect offered[..8].map(it => it.words().list()[..2].join(" ")) == [
    "Basil Kim", "Basil Moss", "Basil Snow", "Basil Webb", "Basil Ford", "Basil Singh",
    "Basil Flint", "Basil Stone",
  ]
  expect offered[8..] == ["18 more. Type more of the name."]
  tab.press("enter")
  expect tab.texts(css("h2")) == ["Basil Kim"]
}

test "the line that says how many more there are can't be chosen" {
  set_time_limit(120s)
  tab = open_cafe()
  tab.type("Find a customer", "Basil")
  tab.point_at(css("[role=option]", showing: "18 more"), 20.0, 10.0)
  tab.pointer_down()
  tab.pointer_up()
  expect tab.count(css("h2")) == 0 and tab.is_focused("Find a customer")

  // Going up from the first name leads round to the eighth.
  tab.press("up")
  tab.press("enter")
  expect tab.texts(css("h2")) == ["Basil Stone"]
}

test "choosing a regular opens the first morning of their commonest order" {
  set_time_limit(120s)
  tab = open_cafe()
  tab.click(css(".regulars button", showing: "Dennis Bulmer"))
  expect tab.is_visible("No. 66,758")
  expect tab.texts(css(".served p"))
    == ["Half a grapefruit and a bacon roll", "Thursday 6 October 2016"]
  tab.type("Their mornings", "0")
  expect tab.is_visible("No. 5")

  tab.click("Every breakfast")
  tab.click(css(".regulars button", showing: "Noor Haddad"))
  expect tab.is_visible("No. 25,126") and tab.texts(css(".served .order")) == ["One coffee"]
}
