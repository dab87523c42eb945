import test_tabs { BrowserTab, TestColor, css, open_blank_tab, wait }
import ./sign/point { Point }

pub const canvas = css("canvas.sign")

// With less motion, everything is in its place by the next frame.
pub fn open_cafe(address: Str = "/") -> BrowserTab {
  tab = open_blank_tab()
  tab.resize(1280, 784)
  tab.set_reduced_motion(true)
  tab.visit(address)
  settle()
  tab
}

pub fn settle() { wait(50ms) }

pub fn middle(tab: BrowserTab) -> Point {
  frame = tab.bounding_box(canvas)
  Point(frame.width, frame.height) / 2.0
}

// Where a point of the sign is while all of it shows. At this window's height, a unit is a pixel.
pub fn from_afar(tab: BrowserTab, point: Point) -> Point { Point(middle(tab).x, 366.0) + point }

pub fn color_at(tab: BrowserTab, pixel: Point) -> TestColor {
  settle()
  tab.color_at(canvas, pixel.x, pixel.y)
}

pub fn is_octopus(color: TestColor) -> Bool { color.r > 170 and color.r > color.b + 30 }
