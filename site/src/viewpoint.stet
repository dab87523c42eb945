// Where the camera is now, and the flights that move it.
import extra/gestures { Motion }
import ./motion { over }
import ./sign/camera { Camera, Shot, between, closest }
import ./sign/point { Point }

pub var camera = Camera {}

// Where the latest flight ends.
var destination = Shot { center: Point {}, scale: 1.0 }

pub live can_zoom_in = @camera.scale() < closest - 0.01
pub live can_zoom_out = @camera.view.scale > 1.001

pub fn resize(width: F64, height: F64) {
  @camera.width = max(width, 1.0)
  @camera.height = max(height, 1.0)
}

// A hand on the sign takes over from any flight.
pub fn follow(motion: Motion) {
  fly_to.stop()
  @camera.follow(motion)
}

pub action fly_to(shot: Shot, time: Duration = 1200ms) {
  restart if running

  @destination = shot
  from = @camera.shot()
  await over(time, progress => @camera.cut_to(between(from, shot, progress, @camera.width)))
}

pub fn show_all() { fly_to(@camera.whole_scene()) }

// The camera as it will be once any flight is over.
pub fn landing() -> Camera {
  var ahead = copy @camera
  if fly_to.running { ahead.cut_to(@destination) }
  ahead
}

// Whatever `start` shows at this pixel ends up there.
pub fn zoom_by(take start: Camera, factor: F64, pixel: Point) {
  start.follow(Motion { x: pixel.x, y: pixel.y, scale: factor })
  fly_to(start.shot(), time: 300ms)
}

pub fn pan_to(center: Point) { fly_to(Shot { center, scale: landing().scale() }, time: 500ms) }
