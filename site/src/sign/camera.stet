// Which part of the scene is in the frame. Stet's zoom rules keep it from being lost.
import extra/gestures { Motion }
import extra/zoomable/zoom { Extent, Zoom }
import ./point { Point, Rect }

pub const scene = Rect { left: -420.0, top: -366.0, right: 420.0, bottom: 418.0 }

// These are pixels from one dab to the next: where dabs begin to turn into plates, where a plate
// can be read in comfort, and the most that there can be.
pub const plate_scale = 22.0
pub const reading_scale = 150.0
pub const closest = 320.0

// The frame's size is in CSS pixels.
pub data Camera { width: F64 = 1.0, height: F64 = 1.0, view: Zoom = Zoom.new() }

pub fn Camera.fitting_scale(self) -> F64 { min(@width / scene.width(), @height / scene.height()) }

// Pixels to a unit of the sign.
pub fn Camera.scale(self) -> F64 { @fitting_scale() * @view.scale }

// Pixels to a unit of a tag. Tags are a little smaller on a phone.
pub fn Camera.tag_unit(self) -> F64 { @fitting_scale().clamp(0.72, 1.2) }

// Any closer, and the trail would spread out under too many of its tags.
pub fn Camera.shows_tags(self) -> Bool { @view.scale < 4.5 }

pub fn Camera.shows_plates(self) -> Bool { @scale() >= plate_scale }

pub fn Camera.center(self) -> Point {
  Point(scene.left + @view.x * scene.width(), scene.top + @view.y * scene.height())
}

fn Camera.middle(self) -> Point { Point(@width, @height) / 2.0 }

pub fn Camera.to_screen(self, point: Point) -> Point { (point - @center()) * @scale() + @middle() }
pub fn Camera.to_sign(self, pixel: Point) -> Point { (pixel - @middle()) / @scale() + @center() }

pub fn Camera.visible(self) -> Rect {
  (first, last) = (@to_sign(Point {}), @to_sign(Point(@width, @height)))
  Rect { left: first.x, top: first.y, right: last.x, bottom: last.y }
}

pub fn Camera.follow(edit self, motion: Motion) {
  fit = @fitting_scale()
  across = Extent.new(@width, scene.width() * fit)
  down = Extent.new(@height, scene.height() * fit)
  @view.follow(motion, across, down, closest / fit)
}

// Where the camera points, and how close it is.
pub data Shot { center: Point, scale: F64 }

pub fn Camera.shot(self) -> Shot { Shot { center: @center(), scale: @scale() } }

pub fn Camera.whole_scene(self) -> Shot { Camera { ..self, view: Zoom.new() }.shot() }

pub fn Camera.cut_to(edit self, shot: Shot) {
  x = (shot.center.x - scene.left) / scene.width()
  y = (shot.center.y - scene.top) / scene.height()
  @view = Zoom.new(scale: shot.scale / @fitting_scale(), x: x, y: y)

  // A motion of nothing brings the shot within the scene's edges.
  @follow(Motion { x: @width / 2.0, y: @height / 2.0 })
}

pub fn Camera.view_of(self, shot: Shot) -> Zoom {
  var moved = copy self
  moved.cut_to(shot)
  moved.view
}

// A moment of a flight, for `progress` from 0 to 1. If the two ends are more than `frame` pixels
// apart, it draws back on the way so as not to pass in a blur.
pub fn between(from: Shot, to: Shot, progress: F64, frame: F64) -> Shot {
  eased = progress * progress * (3.0 - 2.0 * progress)
  ratio = from.scale / to.scale

  // Most of the ground is covered while the camera is high.
  traveled = if (ratio - 1.0).abs() < 0.001 {
    eased
  } else {
    (ratio.pow(eased) - 1.0) / (ratio - 1.0)
  }

  step = to.center - from.center
  lift = 4.0 * traveled * (1.0 - traveled) * step.length() / frame
  Shot {
    center: from.center + step * traveled,
    scale: 1.0 / (ratio.pow(eased) / from.scale).hypot(lift),
  }
}
