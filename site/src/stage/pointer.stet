// What a mouse, a finger or a pen does to the sign. A click begins in `lift`, and then either zooms
// or is held until it picks. clicks.stet has the rule for which.
import extra/gestures
import ../choice
import ../selection
import ../sign/point { Point }
import ../viewpoint
import ../world
import ./clicks { Click, Run }

var pointers = gestures.Pointers.new()
var recent_clicks = Run()

// Where the mouse is, unless it's dragging.
pub var resting_at: Point? = none
pub live hovered = if @resting_at is some(pixel) { breakfast_at(pixel) } else { none }

// A click that hasn't taken effect yet, and what it fell on. Any later choice overrules it.
data Held { id: Size?, choices_before: Int }

fn Held.still_counts(self) -> Bool { @choices_before == selection.choices_made }

var held: Held? = none

// What's picked, or is about to be.
pub live latest_pick = if @held is some(click) and click.still_counts() {
  click.id
} else {
  choice.picked
}

pub fn press(event: PointerEvent) {
  if event.button == 0 { @pointers.press(event) }
}

pub fn move(event: PointerEvent) {
  @resting_at = if event.touch or @pointers.count() > 0 { none } else { Point(event.x, event.y) }
  if @pointers.move(event) is some(motion) { viewpoint.follow(motion) }
}

pub fn leave() { @resting_at = none }

pub fn cancel(event: PointerEvent) { @pointers.cancel(event) }

pub fn lift(event: PointerEvent) {
  // It only picks by way of a held click.
  claim never uses choice.set_picked except [hold]

  // The end of a pinch or a drag is no click, and only the first click of a run is held.
  claim before hold(_) {
    gestures.Pointers.lift returned true and Run.add returned :pick
  }

  // A double click drops its first half before it zooms.
  claim before viewpoint.zoom_by(_, _, _) { drop_held called }

  if not @pointers.lift(event) { return }
  @resting_at = none
  click = click_of(event)
  match @recent_clicks.add(click) {
    :pick => hold(click)
    :zoom => {
      drop_held()
      viewpoint.zoom_by(viewpoint.camera, 3.0, click.pixel)
    }
    :nothing => {}
  }
}

fn click_of(event: PointerEvent) -> Click {
  ms = event.time_stamp.round().to_int() else panic("a time stamp is finite")
  Click {
    pixel: Point(event.x, event.y),
    time: Duration.from_ms(ms),
    is_mouse: not event.touch and not event.pen,
  }
}

// A click is held until it can't be half of a double click. Its breakfast is found at once, since
// the sign may have moved by then. An earlier click that's still held has now stayed alone.
action hold(click: Click) {
  restart if running

  id = breakfast_at(click.pixel)
  pick_held()
  @held = Held { id, choices_before: selection.choices_made }
  await sleep(click.hold_time())
  pick_held()
}

fn pick_held() {
  if @held.take() is some(click) and click.still_counts() { selection.pick(click.id) }
}

fn drop_held() { @held = none }

// What a click here would pick. From afar, a lit dab counts if it's within a few pixels.
fn breakfast_at(pixel: Point) -> Size? {
  view = viewpoint.camera
  for tied in selection.shown_tags {
    anchor = view.to_screen(world.center_of(tied.tag.id))
    is_on_tag = tied.box(Point {}).has((pixel - anchor) / view.tag_unit())
    if is_on_tag and view.shows_tags() { return tied.tag.id }
  }

  point = view.to_sign(pixel)
  slack = 7.0 / view.scale()
  world.octopus.mosaic.nearest(point, slack, id => selection.lit.has(id))
    else world.octopus.mosaic.nearest(point, max(slack, 0.65), _ => true)
}
