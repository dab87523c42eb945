// The canvas, and what can be done to it.
import browser
import extra/gestures
import ../choice
import ../selection
import ../viewpoint
import ./captions { Captions }
import ./glance { Glance }
import ./keys
import ./painting
import ./pointer
import ./zoom_buttons { ZoomButtons }

pub view Stage() {
  <div class="stage">
    <Sign/>
    if pointer.hovered is some(id) and pointer.resting_at is some(pixel) {
      <Glance id={id} pointer={pixel}/>
    }
    <Captions/>
    <ZoomButtons/>
  </div>
}

view Sign() {
  // So the wheel, a pinch, a drag, the zoom keys and a resize can't pick.
  claim never uses choice.set_picked except [pointer.lift, keys.pick_middle]
  claim never uses choice.set_partner
  claim never uses choice.set_filter
  claim never uses viewpoint.zoom_by except [pointer.lift]

  <canvas
    class="sign"
    class.pickable={pointer.hovered is not none}
    role="img"
    tabindex="0"
    aria-label="A café sign with an octopus. {selection.words.aloud()}"
    on.mount={await painting.keep_painted(element)}
    on.pointerdown={pointer.press(event)}
    on.pointermove={pointer.move(event)}
    on.pointerup={pointer.lift(event)}
    on.pointerleave={pointer.leave()}
    on.pointercancel={pointer.cancel(event)}
    on.wheel.prevent={viewpoint.follow(gestures.wheel(event, always_zooms: true))}
    on.keydown={keys.press(event)}
  ></canvas>
}
