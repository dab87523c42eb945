// The few strokes that everything else is painted with.
import browser
import math { tau }
import ../sign/point { Point, Rect }
import ./resets

pub type Pen = CanvasRenderingContext2D

pub const cream = "#fbefd5"
pub const gold = "#eebb55"
pub const ink = "#2a1520"
pub const board_green = "#123a44"
pub const night = "#07142e"

pub fn disc(pen: Pen, center: Point, radius: F64, color: Str) {
  oval(pen, center, Point(radius, radius), 0.0, color)
}

pub fn oval(pen: Pen, center: Point, radii: Point, angle: F64, color: Str) {
  pen.fill_style = color
  pen.begin_path()
  pen.ellipse(center.x, center.y, radii.x, radii.y, angle, 0, tau)
  pen.fill()
}

pub fn ring(pen: Pen, center: Point, radius: F64, width: F64, color: Str) {
  pen.stroke_style = color
  pen.line_width = width
  pen.begin_path()
  pen.arc(center.x, center.y, radius, 0, tau)
  pen.stroke()
}

// A path is written as it is in SVG.
pub fn shape(pen: Pen, path: Str, color: Str) {
  pen.fill_style = color
  pen.fill(Path2D(path))
}

pub fn line(pen: Pen, path: Str, width: F64, color: Str) {
  pen.stroke_style = color
  pen.line_width = width
  pen.line_cap = :round
  pen.line_join = :round
  pen.stroke(Path2D(path))
}

// Small print, centered on a point. Browsers mishandle tiny fonts, so this shrinks a large one.
pub fn print(pen: Pen, text: Str, center: Point, size: F64, width: F64, color: Str) {
  scale = size / 20.0
  placed(pen, center, scale, () => {
    pen.fill_style = color
    pen.fill_text(text, 0, 0, max_width: width / scale)
  })
}

// The size at which `print` makes this text just this wide, in whichever font the device has.
pub fn size_to_fill(pen: Pen, text: Str, width: F64) -> F64 {
  20.0 * width / pen.measure_text(text).width
}

// Sets what the functions here rely on. A canvas forgets it all whenever it's resized.
pub fn prepare(pen: Pen) {
  pen.image_smoothing_quality = :medium
  pen.font = "bold 20px Georgia, 'Times New Roman', serif"
  pen.text_align = :center
  pen.text_baseline = :middle
}

// Paints with the origin at `center`, and then puts the pen back as it was.
pub fn placed(pen: Pen, center: Point, scale: F64, paint: fn()) {
  pen.save()
  pen.translate(center.x, center.y)
  pen.scale(scale, scale)
  paint()
  pen.restore()
}

pub fn faint(pen: Pen, opacity: F64, paint: fn()) {
  if opacity <= 0.0 { return }
  before = pen.global_alpha
  pen.global_alpha = before * min(opacity, 1.0)
  paint()
  pen.global_alpha = before
}

// A canvas that's kept off the screen. Its pen works in the units of `area`.
pub data Sheet { pen: Pen, area: Rect }

pub fn Sheet.new(area: Rect, pixels_per_unit: F64) -> Sheet {
  canvas = document.create_element("canvas")
  resets.watch(canvas)
  canvas.width = (area.width() * pixels_per_unit).round()
  canvas.height = (area.height() * pixels_per_unit).round()
  pen = canvas.get_context("2d") else panic("a new canvas has a 2D context")
  pen.scale(F64(canvas.width) / area.width(), F64(canvas.height) / area.height())
  pen.translate(-area.left, -area.top)
  Sheet { pen, area }
}

pub fn Sheet.lay_on(self, pen: Pen) {
  pen.draw_image(@pen.canvas, @area.left, @area.top, @area.width(), @area.height())
}

pub fn Sheet.lay_part_on(self, pen: Pen, part: Rect) {
  pen.save()
  pen.begin_path()
  pen.rect(part.left, part.top, part.width(), part.height())
  pen.clip()
  @lay_on(pen)
  pen.restore()
}
