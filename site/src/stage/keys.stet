// What the keys do while the sign has the focus.
import extra/gestures
import ../selection
import ../viewpoint
import ../world

pub fn press(event: KeyEvent) {
  if event.key == "Enter" { pick_middle(event) } else { steer(event) }
}

// Enter picks the breakfast that's nearest the middle, for those who steer with the arrow keys.
fn pick_middle(event: KeyEvent) {
  proved require event.key == "Enter"

  selection.pick(world.octopus.mosaic.nearest(viewpoint.camera.center(), 30.0, _ => true))
}

fn steer(event: KeyEvent) {
  motion = gestures.key(event, viewpoint.camera.width, viewpoint.camera.height) else return
  event.prevent_default()
  viewpoint.follow(motion)
}
