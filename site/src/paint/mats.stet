// Close up, a dab rounds into a place mat, is laid with its order, and gets a name and a date.
import ../cafe/calendar
import ../cafe/ledger { Breakfast }
import ../cafe/menu { Order }
import ../sign/camera { plate_scale }
import ../sign/pigment { Color }
import ../sign/point { Point }
import ../world
import ./brush { Pen, faint, ink, line, placed, print, shape }
import ./crockery { Shelf }
import ./dabs

// From 0 to 1 as `scale` goes from `from` to `to`.
fn ramp(scale: F64, from: F64, to: F64) -> F64 { ((scale - from) / (to - from)).clamp(0.0, 1.0) }

// Where the items of an order go, and the radius of each, for one item up to four.
const settings: [List<(Point, F64)>; 4] = [
  [(Point(0.0, 0.0), 0.26)],
  [(Point(-0.18, 0.02), 0.2), (Point(0.18, 0.02), 0.2)],
  [(Point(-0.26, 0.09), 0.165), (Point(-0.04, -0.12), 0.165), (Point(0.22, 0.07), 0.185)],
  [
    (Point(-0.29, 0.07), 0.14), (Point(-0.11, -0.14), 0.14), (Point(0.02, 0.12), 0.145),
    (Point(0.23, -0.05), 0.145),
  ],
]

// Shrinking a large picture is slow and grainy, so there are two sizes.
pub type Pantry { small: Shelf, large: Shelf }

pub fn Pantry.new() -> Pantry { Pantry { small: Shelf(56.0), large: Shelf(280.0) } }

// Words that can be read on any mat once it's been dimmed.
const moonlight = "#dcd8e4"

const first_label_scale = 62.0

fn labeling(scale: F64) -> F64 { ramp(scale, first_label_scale, 84.0) }

// As `dusk` falls, the mat's own words give way to those of `paint_dimmed_label`.
pub fn Pantry.paint_mat(self, pen: Pen, id: Size, color: Color, scale: F64, dusk: F64 = 0.0) {
  breakfast = world.breakfast(id)
  center = world.center_of(id)
  laid = ramp(scale, plate_scale, 36.0)
  labeled = labeling(scale)
  dabs.paint_dab(pen, id, color, roundness: laid)

  // The plates slide up to make room, before the words appear.
  place = center - Point(0.0, 0.14 * ramp(scale, 44.0, first_label_scale))
  faint(pen, laid, () => {
    @lay(pen, breakfast.order, place, scale)
    if not breakfast.is_collected { placed(pen, place, 0.01, () => paint_cloche(pen)) }
  })

  faint(
    pen,
    labeled * (1.0 - dusk),
    () => label(pen, breakfast, center, if color.is_dark() { "white" } else { ink }),
  )
}

pub fn paint_dimmed_label(pen: Pen, id: Size, scale: F64, dusk: F64) {
  faint(
    pen,
    labeling(scale) * dusk,
    () => label(pen, world.breakfast(id), world.center_of(id), moonlight),
  )
}

fn Pantry.lay(self, pen: Pen, order: Order, place: Point, scale: F64) {
  shelf = if scale < 70.0 { @small } else { @large }
  for at, (offset, radius) in settings[order.size - 1] {
    shelf.set_down(pen, order[at], place + offset, radius)
  }
}

// An order that nobody collected is kept warm under glass.
fn paint_cloche(pen: Pen) {
  dome = "M-41 23 C-43 -38 43 -38 41 23 Z"
  shape(pen, dome, "rgb(225 243 255 / 0.35)")
  line(pen, dome, 1.2, "#3d5f75")
  line(pen, "M0 -25 v-.5", 6.0, "#3d5f75")
  line(pen, "M-33 4 Q-28 -13 -12 -17", 1.8, "white")
}

// The room for a name is bounded by the dishes, the date and a pair's hem. One that's too long even
// at its smallest is written narrower.
const name_width = 0.66
const largest_name = 0.15
const smallest_name = 0.112

fn label(pen: Pen, breakfast: Breakfast, center: Point, color: Str) {
  name = world.counter_name_of(breakfast.customer)
  size = brush.size_to_fill(pen, name, name_width).clamp(smallest_name, largest_name)
  print(pen, name, center + Point(0.0, 0.205), size, name_width, color)
  print(pen, calendar.short_date(breakfast.day), center + Point(0.0, 0.325), 0.088, 0.54, color)
}
