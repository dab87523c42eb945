// Where the camera is now, and the flights that move it.
import extra/gestures { Motion }
import extra/zoomable/zoom { Zoom }
import ./motion { over }
import ./sign/camera { Camera, Shot, between, closest }
import ./sign/point { Point }

pub var camera = Camera {}

// Where the latest flight ends.
var destination = Zoom.new()

pub live can_zoom_in = @camera.scale() < closest - 0.01
pub live can_zoom_out = @camera.view.scale > 1.001

pub fn resize(width: F64, height: F64) {
  @camera.width = max(width, 1.0)
  @camera.height = max(height, 1.0)
}

// A hand on the sign takes over from any flight.
pub fn follow(motion: Motion) {
  fly_to.stop()
  @camera.follow(motion)
}

pub action fly_to(shot: Shot, time: Duration = 1200ms) {
  restart if running

  // A shot only suits the frame that it was made for, and that may be resized on the way.
  start = copy @camera
  @destination = start.view_of(shot)
  await over(time, progress => {
    @camera.view = start.view_of(between(start.shot(), shot, progress, start.width))
  })
}

pub fn show_all() { fly_to(@camera.whole_scene()) }

// The camera as it will be once any flight is over.
pub fn landing() -> Camera {
  if fly_to.running { Camera { ..@camera, view: @destination } } else { @camera }
}

// Whatever `start` shows at this pixel ends up there.
pub fn zoom_by(start: Camera, factor: F64, pixel: Point) {
  var end = copy start
  end.follow(Motion { x: pixel.x, y: pixel.y, scale: factor })
  fly_to(end.shot(), time: 300ms)
}

pub fn pan_to(center: Point) {
  fly_to(Shot { center, scale: landing().scale() }, time: 500ms)
}
