// The octopus's pose. Each stool has an arm, and the hatch has her head.
import ../cafe/ledger { Seat }
import ./point { Point }

pub const rib_spacing = 0.5

// A line across a limb. `stride` is how far along it is, counted in the limb's own half widths, so
// that a pattern which follows it shrinks toward the tip.
pub data Rib { center: Point, heading: Point, half_width: F64, stride: F64 }

// From -1 on the limb's left to 1 on its right, looking toward the tip.
pub fn Rib.point(self, across: F64) -> Point {
  @center + @heading.turned() * (across * @half_width)
}

// The limb's curve cuts the corners of these points, from shoulder to tip.
fn pose(seat: Seat) -> List<(Int, Int)> {
  match seat {
    :hatch => [(0, 8), (0, -90), (5, -186), (5, -188)]
    :one => [
      (-30, -34), (-92, -12), (-158, -28), (-156, -96), (-166, -158), (-232, -176), (-266, -130),
      (-240, -94), (-208, -112), (-220, -140),
    ]
    :two => [
      (-25, -18), (-85, 26), (-160, 48), (-218, 8), (-254, -48), (-316, -52), (-340, -2),
      (-306, 28), (-280, 4), (-292, -20),
    ]
    :three => [
      (-18, -10), (-56, 52), (-112, 112), (-186, 104), (-242, 66), (-302, 84), (-306, 140),
      (-262, 156), (-244, 124), (-266, 106),
    ]
    :four => [
      (-8, -10), (-22, 50), (-20, 116), (-52, 178), (-116, 202), (-186, 202), (-206, 158),
      (-170, 134), (-144, 156), (-156, 180),
    ]
    :five => [
      (8, -10), (18, 52), (40, 112), (36, 172), (84, 206), (148, 200), (164, 154), (124, 134),
      (100, 160), (116, 182),
    ]
    :six => [
      (18, -10), (58, 48), (116, 100), (182, 100), (218, 160), (280, 168), (310, 120), (278, 86),
      (248, 110), (262, 136),
    ]
    :seven => [
      (25, -18), (88, 24), (160, 26), (222, 58), (294, 52), (338, 0), (318, -52), (272, -46),
      (268, -10), (296, -4),
    ]
    :eight => [
      (30, -34), (94, -18), (160, -24), (208, -62), (238, -118), (214, -174), (156, -172),
      (144, -126), (176, -112), (196, -134),
    ]
  }
}

// The middle of the curl at the end of an arm.
pub fn curl_of(seat: Seat) -> Point {
  corners = pose(seat)
  var sum = Point {}
  for (x, y) in corners[corners.size - 4..] { sum += Point(F64(x), F64(y)) }
  sum / 4.0
}

// `progress` runs from 0 at the shoulder to 1 at the tip.
fn half_width(seat: Seat, progress: F64) -> F64 {
  if seat != :hatch { return 1.4 + 18.0 * (1.0 - progress) }
  roundness = (4.0 * progress * (1.0 - progress)).sqrt()
  0.5 + roundness * (56.0 + 46.0 * progress)
}

pub fn ribs_of(seat: Seat) -> List<Rib> {
  var line = pose(seat).map(((x, y)) => Point(F64(x), F64(y)))
  for _ in 0..6 { line = cut_corners(line) }
  spine = evenly_spaced(line)

  var ribs = List<Rib>(), stride = 0.0
  for at in 1..spine.size {
    width = half_width(seat, F64(at) / F64(spine.size - 1))
    step = spine[at] - spine[at - 1]
    stride += rib_spacing / width
    ribs.push(Rib { center: spine[at], heading: step / step.length(), half_width: width, stride })
  }

  ribs
}

// This is Chaikin's method, but it keeps the first point so that the limb stays joined on.
fn cut_corners(line: [Point]) -> List<Point> {
  var smoother: List<Point> = [line[0]]
  for at in 1..line.size {
    step = line[at] - line[at - 1]
    smoother.extend([line[at - 1] + step * 0.25, line[at - 1] + step * 0.75])
  }

  smoother
}

fn evenly_spaced(line: [Point]) -> List<Point> {
  var points = List<Point>(), distance = 0.0
  for at in 1..line.size {
    step = line[at] - line[at - 1]
    while distance < step.length() {
      points.push(line[at - 1] + step * (distance / step.length()))
      distance += rib_spacing
    }

    distance -= step.length()
  }

  points
}

pub const eyes = [Point(-31.0, -62.0), Point(32.0, -62.0)]
pub const eye_radius = 16.0

// The smile is the part of a circle that's below `smile_top`.
pub const smile = Point(0.5, -42.0)
pub const smile_radius = 13.0
pub const smile_top = -37.0

// Her features are left bare of dabs, so that painting them hides no breakfast.
pub fn is_on_a_feature(point: Point) -> Bool {
  is_on_smile = point.y > smile_top - 0.6 and (point - smile).length() < smile_radius + 0.6
  is_on_smile or eyes.any(eye => (point - eye).length() < eye_radius + 0.6)
}
