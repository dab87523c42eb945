import extra/zoomable/buttons { Buttons }
import ../viewpoint
import ../world
import ./pointer

pub view ZoomButtons() {
  <Buttons
    can_zoom_in={viewpoint.can_zoom_in}
    can_zoom_out={viewpoint.can_zoom_out}
    on.zoom={press_zoom(value)}
  />
}

// The buttons zoom about the picked breakfast while it's in view, so that it isn't lost.
fn press_zoom(factor: F64) {
  if factor == 0.0 { return viewpoint.show_all() }

  // This starts from where a flight would end, so that quick presses add up.
  start = viewpoint.landing()
  var about = start.center()
  if pointer.latest_pick is some(id) and start.visible().has(world.center_of(id)) {
    about = world.center_of(id)
  }

  viewpoint.zoom_by(start, factor, start.to_screen(about))
}
