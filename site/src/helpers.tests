import test_tabs { BrowserTab, TestColor, css, open_blank_tab, wait }
import ./cafe/calendar { on }
import ./sign/laid_out { whole_sign }
import ./sign/point { Point }

pub const canvas = css("canvas.sign")

// With less motion, everything is in its place by the next frame.
pub fn open_cafe(address: Str = "/") -> BrowserTab {
  tab = open_blank_tab()
  tab.resize(1280, 784)
  tab.set_reduced_motion(true)
  tab.visit(address)
  settle()
  tab
}

// The picked mat is then in the middle, and a unit of the sign is 150 pixels.
pub fn open_on_plate(address: Str) -> BrowserTab {
  tab = open_cafe(address: address)
  tab.click("See the plate")
  settle()
  tab
}

pub fn settle() { wait(50ms) }

pub fn middle(tab: BrowserTab) -> Point {
  frame = tab.bounding_box(canvas)
  Point(frame.width, frame.height) / 2.0
}

// The pixel of the canvas that has this point of the sign, while all of it shows in the window that
// `open_cafe` makes. A unit is then a pixel.
pub fn from_afar(point: Point) -> Point { Point(448.0, 366.0) + point }

// Nothing of Marta's or Tomas's is on this spot, not even a tag.
pub const bare_board = from_afar(Point(-110.0, -110.0))
pub const forehead = from_afar(Point(0.0, -110.0))
pub const martas_pancake_tag = from_afar(Point(220.0, 100.0))

// What the sign says of her first chapter.
pub const martas_first = "Marta's usual: one coffee. 283 mornings · 1997–2002."

pub fn color_at(tab: BrowserTab, pixel: Point) -> TestColor {
  settle()
  tab.color_at(canvas, pixel.x, pixel.y)
}

pub fn is_octopus(color: TestColor) -> Bool { color.r > 170 and color.r > color.b + 30 }

pub fn is_dim(color: TestColor) -> Bool { max(color.r, max(color.g, color.b)) < 110 }

// Which trail of a pair a pixel belongs to, going by its hue.
pub fn hue_of(color: TestColor) -> Str {
  if color.r < 200 { "neither" } else if color.g > color.b { "gold" } else { "pink" }
}

pub fn glance_at(tab: BrowserTab, pixel: Point) -> List<Text> {
  tab.point_at(canvas, pixel.x, pixel.y)
  tab.texts(css(".glance > *"))
}

pub fn press_and_lift(tab: BrowserTab, pixel: Point) {
  tab.point_at(canvas, pixel.x, pixel.y)
  tab.pointer_down()
  tab.pointer_up()
}

// A single click has 0.6 seconds to take effect.
pub fn click_at(tab: BrowserTab, pixel: Point) {
  press_and_lift(tab, pixel)
  wait(600ms)
}

pub fn double_click_at(tab: BrowserTab, pixel: Point) {
  press_and_lift(tab, pixel)
  wait(100ms)
  press_and_lift(tab, pixel)
}

pub fn sign_says(tab: BrowserTab) -> Text {
  tab.name_of(canvas).replace("A café sign with an octopus. ", "")
}

// This waits for the address to catch up.
pub fn address_of(tab: BrowserTab) -> Text {
  wait(400ms)
  tab.address()
}

pub data Dab { id: Size, center: Point }

pub fn dab_of(name: Str, date: Str) -> Dab {
  (cafe, dabs) = whole_sign()
  day = on(date)
  found = cafe.ledger.breakfasts.find_where(it => it.day == day and cafe.names[it.customer] == name)
  id = found else panic("they didn't come that day")
  Dab { id, center: dabs.center(id) }
}

pub fn open_on_marta() -> BrowserTab {
  tab = open_cafe()
  click_at(tab, from_afar(dab_of("Marta Quill", "2008-05-10").center))
  tab
}

pub fn slip_says(tab: BrowserTab) -> List<Text> { tab.texts(css(".served p")) }
