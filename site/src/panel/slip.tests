import test_tabs { BoundingBox, css, open_blank_tab }
import ../cafe/history
import ../helpers { dab_of, open_cafe, open_on_marta, settle, sign_says, slip_says }

with test_tabs

fn is_inside(inner: BoundingBox, outer: BoundingBox) -> Bool {
  outer.x <= inner.x
    and inner.x + inner.width <= outer.x + outer.width
    and outer.y <= inner.y
    and inner.y + inner.height <= outer.y + outer.height
}

test "on a small phone, the slip holds its controls, and a finger can drag the slider to its end" {
  set_time_limit(120s)
  tab = open_blank_tab()
  tab.add_touch_screen()
  tab.set_reduced_motion(true)
  tab.visit(each("/?breakfast=21", "/?breakfast=21&with=5201"))
  for (width, height) in [(667, 375), (640, 360), (568, 320), (320, 568)] {
    tab.resize(width, height)
    tab.type("Their mornings", "0")
    settle()
    (slip, slider) = (tab.bounding_box(css(".slip")), tab.bounding_box("Their mornings"))
    expect slider.width >= 100.0 and slip.x + slip.width <= F64(width)
    expect tab.bounding_boxes(css(".slip :is(button, input)")).all(it => is_inside(it, slip))

    tab.finger_down("Their mornings", 8.0, slider.height / 2.0)
    tab.finger_move("Their mornings", slider.width, slider.height / 2.0)
    tab.finger_up()
    expect tab.is_visible("Saturday 26 December 2026")
  }
}

test "leafing through the mornings changes the slip and the sign, and stops at each end" {
  set_time_limit(120s)
  tab = open_on_marta()
  tab.click(css(".chapters li:nth-child(2) button"))
  expect slip_says(tab) == ["Two coffees", "Saturday 8 June 2002"]
  expect sign_says(tab).starts_with("Marta's usual: two coffees.")
  tab.click("The morning before")
  expect slip_says(tab) == ["One coffee", "Saturday 1 June 2002"]
  expect sign_says(tab).starts_with("Marta's usual: one coffee.")

  tab.type("Their mornings", "0")
  expect slip_says(tab) == ["One coffee", "Saturday 4 January 1997"]
  expect tab.is_disabled("The morning before")
  tab.press_in("Their mornings", "end")
  expect slip_says(tab) == ["One coffee", "Saturday 26 December 2026"]
  expect tab.is_disabled("The morning after")
}

test "the slip leads to whoever else was in that morning" {
  set_time_limit(120s)
  tab = open_on_marta()
  tab.click(css(".chapters li:nth-child(2) button"))
  expect not tab.has_text(css(".company"), "Tomas")
  tab.click("The morning before")
  tab.click("Tomas")
  expect tab.texts(css("h2")) == ["Tomas Reyes"]
  expect slip_says(tab) == ["One coffee", "Saturday 1 June 2002"]
    and tab.is_disabled("The morning after")

  // His slider is shorter than the place that hers has to go back to.
  tab.click("Marta")
  expect tab.value("Their mornings") == "282"
}

test "following \"Also in\" by keyboard puts the focus on the back button" {
  set_time_limit(120s)
  tab = open_cafe(address: "/?breakfast=21")
  tab.press_in("Cecil", "enter")
  expect tab.is_visible("No. 22") and tab.is_focused("Every breakfast")
}

test "the focus goes to the slider at the end of a life, and to the title on leaving it" {
  set_time_limit(120s)
  tab = open_cafe(address: "/?breakfast=11154")
  for button in ["The morning after", "The morning before"] {
    tab.press_in(button, "enter")
    expect tab.is_disabled(button) and tab.is_focused("Their mornings")
  }

  tab.press_in("Every breakfast", each("enter", "escape"))
  expect tab.is_focused(css("h1"))
}

// On 6 March 2014, Cormac came at 6:35, Emeka at 6:48, Basil at 7:01 and Dennis at 7:06.
test "the slip names all who were in during its twenty minutes, or says that nobody was" {
  set_time_limit(120s)
  tab = open_cafe(address: "/?breakfast={dab_of("Basil Snow", "2014-03-06").id + 1}")
  names = css(".company button")
  expect tab.texts(names) == ["Emeka", "Dennis"]
  tab.click("Emeka")
  expect tab.texts(names) == ["Cormac", "Basil", "Dennis"]
  expect tab.has_text(css(".company"), "Also in:")
  tab.visit("/?breakfast=1")
  expect tab.texts(css(".company")) == ["Nobody else was in."]
}

test "namesakes under \"Also in\" are told apart, and each leads to their own breakfast" {
  set_time_limit(120s)
  tab = open_cafe(address: "/?breakfast=42089")
  expect tab.texts(css("h2")) == ["Priya Moon"] and sign_says(tab).starts_with("Priya M's usual")
  (called, name, number) =
    each(("Priya E", "Priya Ellery", "No. 42,086"), ("Priya", "Priya Kaur", "No. 42,087"))

  tab.click(called)
  expect tab.texts(css("h2")) == [name] and tab.is_visible(number)
  expect sign_says(tab).starts_with("{called}'s usual")
}

test "the slip has the breakfast's own time and seat" {
  set_time_limit(120s)
  id = dab_of("Marta Quill", "2022-05-07").id
  past_eight = history.thirty_years().ledger.breakfasts[id].minute - 480
  tab = open_cafe(address: "/?breakfast={id + 1}")
  expect tab.texts(css(".serial span:last-child")) == ["8:{past_eight} · the hatch"]
}
