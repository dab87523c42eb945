// The canvas, and what can be done to it.
import browser
import extra/gestures
import extra/zoomable/buttons { Buttons }
import ./cafe/calendar
import ./cafe/history { breakfast_count }
import ./choice
import ./clicks { Click, Run }
import ./glance { Glance }
import ./paint/brush { Pen }
import ./paint/picture { Picture, Studio }
import ./paint/resets
import ./selection
import ./sign/point { Point }
import ./transitions
import ./viewpoint
import ./world

var density = 1.0
var pointers = gestures.Pointers.new()
var recent_clicks = Run()

// Where the mouse is, unless it's dragging.
var resting_at: Point? = none

live hovered = if @resting_at is some(pixel) { selection.breakfast_at(pixel) } else { none }

live in_the_middle: Size? = if viewpoint.camera.shows_plates() {
  world.octopus.mosaic.in_the_middle_of(viewpoint.camera.visible())
} else {
  none
}

live wanted = Picture {
  camera: viewpoint.camera,
  density: @density,
  served: transitions.served,
  lettering: transitions.lettering,
  dusk: transitions.dusk,
  strands: selection.lights.strands,
  tags: selection.shown_tags,
  picked: choice.picked,
}

fn measure(canvas: HTMLCanvasElement) {
  box = canvas.get_bounding_client_rect()
  @density = min(window.device_pixel_ratio, 2.0)
  viewpoint.resize(box.width, box.height)
}

fn keep_painted(canvas: HTMLCanvasElement) {
  pen = canvas.get_context("2d") else return
  measure(canvas)
  ResizeObserver(_ => measure(canvas)).observe(canvas)
  resets.watch(canvas)
  loop { await paint_until_reset(canvas, pen) }
}

// A reset wipes the studio's sheets too, so each call starts with new ones.
fn paint_until_reset(canvas: HTMLCanvasElement, pen: Pen) {
  so_far = copy resets.count
  var studio = Studio()
  loop {
    _ = await Window.next_frame()
    if resets.count != so_far { return }
    shown = copy @wanted
    fit(canvas, shown)
    if studio.paint(pen, shown) { await until @wanted != shown or resets.count != so_far }
  }
}

// Setting a canvas's size is slow, even if it's the same.
fn fit(canvas: HTMLCanvasElement, picture: Picture) {
  width = (picture.camera.width * picture.density).round()
  height = (picture.camera.height * picture.density).round()
  if F64(canvas.width) != width { canvas.width = width }
  if F64(canvas.height) != height { canvas.height = height }
}

fn move_pointer(event: PointerEvent) {
  @resting_at = if event.touch or @pointers.count() > 0 { none } else { Point(event.x, event.y) }
  if @pointers.move(event) is some(motion) { viewpoint.follow(motion) }
}

fn lift_pointer(event: PointerEvent) {
  // It only picks by way of a click, and app.stet claims when there is one.
  claim never uses choice.set_picked except [selection.click, selection.hold_click]

  // A double click drops its first half before it zooms.
  claim before viewpoint.zoom_by(_, _, _) { selection.drop_click called }

  if not @pointers.lift(event) { return }
  @resting_at = none
  click = click_of(event)
  match @recent_clicks.add(click) {
    :pick => selection.click(click.pixel, click.hold_time())
    :zoom => {
      selection.drop_click()
      viewpoint.zoom_by(viewpoint.camera, 3.0, click.pixel)
    }
    :nothing => {}
  }
}

fn click_of(event: PointerEvent) -> Click {
  ms = event.time_stamp.round().to_int() else panic("a time stamp is finite")
  Click {
    pixel: Point(event.x, event.y),
    time: Duration.from_ms(ms),
    is_mouse: not event.touch and not event.pen,
  }
}

// Enter picks the breakfast that's nearest the middle, for those who steer with the arrow keys.
fn pick_middle(event: KeyEvent) {
  proved require event.key == "Enter"

  selection.pick(world.octopus.mosaic.nearest(viewpoint.camera.center(), 30.0, _ => true))
}

fn press_key(event: KeyEvent) {
  motion = gestures.key(event, viewpoint.camera.width, viewpoint.camera.height) else return
  event.prevent_default()
  viewpoint.follow(motion)
}

// The buttons zoom about the picked breakfast while it's in view, so that it isn't lost.
fn press_zoom(factor: F64) {
  if factor == 0.0 { return viewpoint.show_all() }

  // This starts from where a flight would end, so that quick presses add up.
  start = viewpoint.landing()
  var about = start.center()
  if selection.latest_pick is some(id) and start.visible().has(world.center_of(id)) {
    about = world.center_of(id)
  }

  viewpoint.zoom_by(start, factor, start.to_screen(about))
}

pub view Stage() {
  <div class="stage">
    <Sign/>
    if @hovered is some(id) and @resting_at is some(pixel) { <Glance id={id} pointer={pixel}/> }
    if 0 < transitions.served < breakfast_count { <Tally served={transitions.served}/> }
    if @in_the_middle is some(id) { <Whereabouts id={id}/> }
    <Buttons
      can_zoom_in={viewpoint.can_zoom_in}
      can_zoom_out={viewpoint.can_zoom_out}
      on.zoom={press_zoom(value)}
    />
  </div>
}

view Sign() {
  // So the wheel, a pinch, a drag, the zoom keys and a resize can't pick.
  claim never uses choice.set_picked except [lift_pointer, pick_middle]
  claim never uses choice.set_partner
  claim never uses choice.set_filter
  claim never uses viewpoint.zoom_by except [lift_pointer]

  <canvas
    class="sign"
    class.pickable={@hovered is not none}
    role="img"
    tabindex="0"
    aria-label="A café sign with an octopus. {selection.words.aloud()}"
    on.mount={await keep_painted(element)}
    on.pointerdown={if event.button == 0 { @pointers.press(event) }}
    on.pointermove={move_pointer(event)}
    on.pointerup={lift_pointer(event)}
    on.pointerleave={@resting_at = none}
    on.pointercancel={@pointers.cancel(event)}
    on.wheel.prevent={viewpoint.follow(gestures.wheel(event, always_zooms: true))}
    on.keydown={if event.key == "Enter" { pick_middle(event) } else { press_key(event) }}
  ></canvas>
}

view Tally(served: Size) {
  live year = calendar.date_of(world.breakfast(served - 1).day).year

  <p class="so-far"><strong>{@year}</strong> " {served.with_commas()} served"</p>
}

view Whereabouts(id: Size) {
  live breakfast = world.breakfast(id)
  live seat = if @breakfast.seat == :hatch { "The hatch" } else { "Stool {Int(@breakfast.seat)}" }

  <p class="whereabouts">"{@seat} · {calendar.month_and_year(@breakfast.day)}"</p>
}
