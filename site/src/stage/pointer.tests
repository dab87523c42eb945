// What clicks and taps do to the page, by how soon and how near they follow one another.
import random
import test_tabs { BrowserTab, css, wait }
import ../helpers {
  bare_board, canvas, click_at, color_at, dab_of, double_click_at, forehead, from_afar, glance_at,
  is_octopus, martas_first, martas_pancake_tag, middle, open_cafe, press_and_lift, sign_says,
}
import ../sign/point { Point }

with test_tabs

const top_of_head = from_afar(Point(0.0, -150.0))
const arm_one = from_afar(Point(-150.0, -20.0))
const landmark = from_afar(Point(-12.0, -132.0))

const martas_link = "/?breakfast=21"

// The view is measured by where the dab at the landmark has gone.
fn is_landmark_at(tab: BrowserTab, pixel: Point) -> Bool {
  glance_at(tab, pixel) == ["Morag Chen", "an orange juice and toast", "10 Aug 2017 · the hatch"]
}

fn is_closer(tab: BrowserTab, times: F64, about: Point) -> Bool {
  is_landmark_at(tab, about + (landmark - about) * times)
}

type Hand = mouse | finger

fn click_with(tab: BrowserTab, hand: Hand, pixel: Point) {
  match hand {
    :mouse => press_and_lift(tab, pixel)
    :finger => {
      tab.finger_down(canvas, pixel.x, pixel.y)
      tab.finger_up()
    }
  }
}

fn click_often(tab: BrowserTab, hand: Hand, pixel: Point, count: Int, gap: Duration) {
  for made in 0..count {
    if made > 0 { wait(gap) }
    click_with(tab, hand, pixel)
  }
}

// Marta's first slip has to show all through these steps, and for two seconds after them.
fn keeping_marta(tab: BrowserTab, steps: fn()) {
  always(
    () => tab.is_visible("No. 21") and tab.address() == martas_link,
    () => {
      steps()
      wait(2s)
    },
  )
}

test "an unhurried double click on the bare board zooms, and keeps Marta's trail" {
  set_time_limit(120s)
  tab = open_cafe(address: martas_link)
  keeping_marta(tab, () => click_often(tab, :mouse, bare_board, 2, 450ms))
  expect is_closer(tab, 3.0, bare_board) and sign_says(tab).starts_with("Marta's usual")
}

test "an unhurried double click on an arm zooms, and keeps the filter" {
  set_time_limit(120s)
  tab = open_cafe()
  tab.click("Never collected")
  click_often(tab, :mouse, arm_one, 2, 450ms)
  wait(2s)
  expect sign_says(tab) == "Kept warm: in case they come. 238 orders that nobody collected."
  expect is_closer(tab, 3.0, arm_one)
}

test "one click picks within 0.6 seconds, and one tap within half a second" {
  set_time_limit(120s)
  tab = open_cafe(address: martas_link)
  (hand, limit) = each((Hand.mouse, 600ms), (Hand.finger, 500ms))
  click_with(tab, hand, arm_one)
  wait(limit)
  expect tab.is_visible("No. 34,524") and tab.texts(css("h2")) == ["Walter Pym"]
  expect tab.is_disabled("Zoom out")
}

test "two clicks or taps that are too slow let go, and don't zoom" {
  set_time_limit(120s)
  tab = open_cafe(address: martas_link)
  (hand, gap) = each((Hand.mouse, 700ms), (Hand.finger, 450ms))
  click_often(tab, hand, bare_board, 2, gap)
  wait(2s)
  expect tab.count(css(".slip")) == 0 and tab.is_disabled("Zoom out")
}

test "a third click or tap does nothing, and nor does a fifth" {
  set_time_limit(120s)
  tab = open_cafe(address: martas_link)
  (hand, count, gap, times) = each(
    (Hand.mouse, 3, 120ms, 3.0),
    (Hand.finger, 3, 120ms, 3.0),
    (Hand.mouse, 3, 450ms, 3.0),
    (Hand.mouse, 5, 400ms, 9.0),
  )

  // A quick third click comes while the second's zoom is under way.
  tab.set_reduced_motion(false)
  tab.set_frame_rate(10)
  keeping_marta(tab, () => click_often(tab, hand, top_of_head, count, gap))
  expect is_closer(tab, times, top_of_head)
}

test "after a double click, one that comes later or somewhere else starts afresh" {
  set_time_limit(120s)
  tab = open_cafe(address: martas_link)
  (gap, across) = each((700ms, 0.0), (400ms, 100.0))
  double_click_at(tab, bare_board)
  wait(gap)
  press_and_lift(tab, bare_board - Point(across, 0.0))
  wait(2s)
  expect tab.count(css(".slip")) == 0 and is_closer(tab, 3.0, bare_board)
}

// Choosing her from the list picks her first slip, and shows the whole sign.
fn return_to_marta(tab: BrowserTab) {
  tab.press("escape")
  tab.click(css(".regulars li:first-child button"))
  wait(1s)
}

// Unless both are a mouse's, a finger's time applies.
fn longest_gap(first: Hand, second: Hand) -> Duration {
  if first == :mouse and second == :mouse { 500ms } else { 350ms }
}

test "two clicks zoom if they're soon and near enough, and otherwise pick" {
  set_time_limit(300s)
  tab = open_cafe(address: martas_link)
  (first, second) = (each(Hand.mouse, Hand.finger), each(Hand.mouse, Hand.finger))
  limit = longest_gap(first, second)
  for gap in [120ms, limit - 1ms, limit, limit + 1ms, limit + 100ms] {
    for wobble in [23.0, 24.0] {
      click_with(tab, first, arm_one)
      wait(gap)
      click_with(tab, second, arm_one + Point(wobble, 0.0))
      wait(600ms)
      is_double = gap <= limit and wobble < 24.0
      expect (gap, wobble, tab.is_enabled("Zoom out"), tab.texts(css("h2")) == ["Marta Quill"])
        == (gap, wobble, is_double, is_double)
      return_to_marta(tab)
    }
  }
}

test "a run of any length and pace zooms at every second click, and never picks" {
  set_time_limit(300s)
  tab = open_cafe(address: martas_link)
  hands = [each(Hand.mouse, Hand.finger), each(Hand.mouse, Hand.finger)]
  var chance = random.new(1)
  for length in 2..=7 {
    var landmark_now = landmark
    keeping_marta(tab, () => {
      for number in 1..=length {
        wait(Duration.from_ms(chance.below(longest_gap(hands[0], hands[1]).ms() + 1)))

        // Each is near the one before, though a long run strays from where it began.
        pixel = top_of_head - Point(5.0 * F64(number), 0.0)
        click_with(tab, hands[number % 2], pixel)
        if number % 2 == 0 { landmark_now = pixel + (landmark_now - pixel) * 3.0 }
      }
    })

    expect (length, is_landmark_at(tab, landmark_now)) == (length, true)
    tab.click("Show all")
  }
}

test "a zoom button between the halves of a double click doesn't make the first one pick" {
  set_time_limit(120s)
  tab = open_cafe(address: martas_link)
  keeping_marta(tab, () => {
    press_and_lift(tab, arm_one)
    tab.press_in("Zoom in", "enter")
    wait(450ms)
    press_and_lift(tab, arm_one)
  })
}

test "a right click neither picks nor zooms, where a left click picks" {
  set_time_limit(120s)
  tab = open_cafe(address: martas_link)
  keeping_marta(tab, () => tab.right_click(canvas))
  expect tab.is_disabled("Zoom out")
  tab.click(canvas)
  wait(600ms)
  expect tab.is_visible("No. 4,322")
}

test "a pinch that's interrupted picks nothing, and the next tap still works" {
  set_time_limit(120s)
  tab = open_cafe()
  center = middle(tab)
  tab.finger_down(canvas, center.x - 20.0, center.y)
  tab.finger_down(canvas, center.x + 20.0, center.y, finger: 2)
  tab.finger_move(canvas, center.x + 120.0, center.y, finger: 2)
  tab.cancel_touch()
  expect tab.is_enabled("Zoom out") and sign_says(tab).starts_with("The Usual")
  tab.finger_down(canvas, center.x, center.y)
  tab.finger_up()
  wait(500ms)
  expect tab.count(css(".slip")) == 1
}

test "a double click on the bare board keeps Marta's trail" {
  set_time_limit(120s)
  tab = open_cafe(address: "/?breakfast=21")
  double_click_at(tab, bare_board)
  wait(2s)
  expect tab.is_enabled("Zoom out") and sign_says(tab) == martas_first
  expect tab.is_visible("No. 21") and tab.address() == "/?breakfast=21"
}

test "a double click on her paint picks nobody, with the filter off or on" {
  set_time_limit(120s)
  tab = open_cafe()
  double_click_at(tab, forehead)
  wait(2s)
  expect tab.is_enabled("Zoom out") and sign_says(tab).starts_with("The Usual")
  expect tab.address() == "/" and is_octopus(color_at(tab, forehead))

  tab.click("Never collected")
  double_click_at(tab, from_afar(dab_of("Walter Pym", "2015-04-15").center))
  wait(2s)
  expect tab.is_enabled("Zoom out") and tab.address() == "/"
  expect sign_says(tab) == "Kept warm: in case they come. 238 orders that nobody collected."
}

test "a single click picks, or lets go, within 0.6 seconds" {
  set_time_limit(120s)
  tab = open_cafe(address: "/?breakfast=21")
  his = dab_of("Walter Pym", "2015-04-15")
  click_at(tab, from_afar(his.center))
  expect tab.is_visible("No. {(his.id + 1).with_commas()}")
  wait(2s)
  click_at(tab, bare_board)
  expect tab.count(css(".slip")) == 0 and tab.is_disabled("Zoom out")
}

test "a click picks what was under it, though the sign and the pointer then move" {
  set_time_limit(120s)
  tab = open_cafe(address: "/?breakfast=21")
  press_and_lift(tab, martas_pancake_tag)
  tab.point_at(canvas, forehead.x, forehead.y)
  tab.scroll_by(canvas, 0.0, -200.0)
  wait(600ms)
  expect tab.is_visible("No. 62,433")
}

test "a click still counts if a double click elsewhere follows at once" {
  set_time_limit(120s)
  tab = open_cafe()
  press_and_lift(tab, from_afar(dab_of("Walter Pym", "2015-04-15").center))
  double_click_at(tab, forehead)
  wait(2s)
  expect tab.is_enabled("Zoom out") and tab.is_visible("Wednesday 15 April 2015")
}

test "a click doesn't undo a choice that's made just after it" {
  set_time_limit(120s)
  tab = open_cafe()
  for (button, words) in [
    (css(".regulars li:first-child button"), "Marta's usual: one coffee."),
    (css(".chapters li:nth-child(2) button"), "Marta's usual: two coffees."),
    (css(".back"), "The Usual"),
    (css("[role=tab]", text: "Never collected"), "Kept warm"),
    (css(".stretches li:first-child button"), "Albert's usual"),
  ] {
    press_and_lift(tab, forehead)
    tab.click(button)
    wait(1s)
    expect sign_says(tab).starts_with(words)
  }
}
