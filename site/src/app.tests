import test_tabs { BrowserTab, css }
import ./helpers { canvas, open_cafe }

with test_tabs

test "on a phone, the sign stays in view above a life" {
  set_time_limit(120s)
  tab = open_cafe()
  tab.resize(360, 740)
  tab.click(css(".regulars li:last-child button"))
  expect tab.texts(css("h2")) == ["The Gull"] and tab.is_focused("Every breakfast")
  expect not tab.overflows_horizontally(css("html"))
    and not tab.overflows_horizontally(css("aside"))
  sign = tab.bounding_box(canvas)
  expect sign.y == 0.0 and sign.height <= tab.bounding_box(css("h2")).y < 500.0
}

type Panel = regulars | kept_warm | second_morning | last_morning_but_one | pair

fn go_to(tab: BrowserTab, panel: Panel) {
  tab.press_in(canvas, "escape")
  tab.click(if panel == :kept_warm { "Never collected" } else { "Every breakfast" })
  if panel is :second_morning | :last_morning_but_one {
    tab.click(css(".regulars button", showing: "Marta Quill"))
    tab.type("Their mornings", if panel == :second_morning { "1" } else { "1532" })
  }

  if panel == :pair {
    tab.click(css(".regulars button", showing: "Tomas Reyes"))
    tab.click(css(".companions button", showing: "Marta Quill"))
  }
}

const tab_stops = css("button:enabled:not([tabindex='-1']), input, [tabindex='0']")

test "Enter or Escape on any control leaves something focused" {
  set_time_limit(600s)
  tab = open_cafe()
  panel = Panel.all[each(0..Panel.all.size)]
  go_to(tab, panel)
  var lost = List<Text>()
  for stop in 0..tab.count(tab_stops) {
    for key in ["enter", "escape"] {
      tab.focus(canvas)
      for _ in 0..stop { tab.press("tab") }
      control = tab.name_of(css(":focus"))
      tab.press(key)
      if tab.count(css(":focus:not(:disabled)")) == 0 { lost.push("{key} on {control}") }
      go_to(tab, panel)
    }
  }

  expect lost == []
}

test "clicking about at random breaks nothing" {
  set_time_limit(300s)
  open_cafe().run_random_steps(40)
}

test "clicking about at random in a pair breaks nothing" {
  set_time_limit(300s)
  open_cafe(address: "/?breakfast=31131&with=19865").run_random_steps(40)
}

test "the panel is below the sign in a window under 480 pixels wide, and beside it from there" {
  set_time_limit(120s)
  tab = open_cafe(address: "/?breakfast=21")
  tab.resize(479, 320)
  (sign, below) = (tab.bounding_box(canvas), tab.bounding_box(css("aside")))
  expect below.y >= sign.y + sign.height and below.width == 479.0

  tab.resize(480, 320)
  (narrower, beside) = (tab.bounding_box(canvas), tab.bounding_box(css("aside")))
  expect beside.x >= narrower.x + narrower.width and beside.y == 0.0 and beside.width == 276.0
}
