// The canvas, and what can be done to it.
import browser
import extra/gestures
import ../choice
import ../clicks { Click, Run }
import ../selection
import ../sign/point { Point }
import ../viewpoint
import ./captions { Captions }
import ./glance { Glance }
import ./keys
import ./painting
import ./zoom_buttons { ZoomButtons }

var pointers = gestures.Pointers.new()
var recent_clicks = Run()

// Where the mouse is, unless it's dragging.
var resting_at: Point? = none

live hovered = if @resting_at is some(pixel) { selection.breakfast_at(pixel) } else { none }

fn move_pointer(event: PointerEvent) {
  @resting_at = if event.touch or @pointers.count() > 0 { none } else { Point(event.x, event.y) }
  if @pointers.move(event) is some(motion) { viewpoint.follow(motion) }
}

fn lift_pointer(event: PointerEvent) {
  // It only picks by way of a click, and app.stet claims when there is one.
  claim never uses choice.set_picked except [selection.click, selection.hold_click]

  // A double click drops its first half before it zooms.
  claim before viewpoint.zoom_by(_, _, _) { selection.drop_click called }

  if not @pointers.lift(event) { return }
  @resting_at = none
  click = click_of(event)
  match @recent_clicks.add(click) {
    :pick => selection.click(click.pixel, click.hold_time())
    :zoom => {
      selection.drop_click()
      viewpoint.zoom_by(viewpoint.camera, 3.0, click.pixel)
    }
    :nothing => {}
  }
}

fn click_of(event: PointerEvent) -> Click {
  ms = event.time_stamp.round().to_int() else panic("a time stamp is finite")
  Click {
    pixel: Point(event.x, event.y),
    time: Duration.from_ms(ms),
    is_mouse: not event.touch and not event.pen,
  }
}

pub view Stage() {
  <div class="stage">
    <Sign/>
    if @hovered is some(id) and @resting_at is some(pixel) { <Glance id={id} pointer={pixel}/> }
    <Captions/>
    <ZoomButtons/>
  </div>
}

view Sign() {
  // So the wheel, a pinch, a drag, the zoom keys and a resize can't pick.
  claim never uses choice.set_picked except [lift_pointer, keys.pick_middle]
  claim never uses choice.set_partner
  claim never uses choice.set_filter
  claim never uses viewpoint.zoom_by except [lift_pointer]

  <canvas
    class="sign"
    class.pickable={@hovered is not none}
    role="img"
    tabindex="0"
    aria-label="A café sign with an octopus. {selection.words.aloud()}"
    on.mount={await painting.keep_painted(element)}
    on.pointerdown={if event.button == 0 { @pointers.press(event) }}
    on.pointermove={move_pointer(event)}
    on.pointerup={lift_pointer(event)}
    on.pointerleave={@resting_at = none}
    on.pointercancel={@pointers.cancel(event)}
    on.wheel.prevent={viewpoint.follow(gestures.wheel(event, always_zooms: true))}
    on.keydown={if event.key == "Enter" { keys.pick_middle(event) } else { keys.steer(event) }}
  ></canvas>
}
