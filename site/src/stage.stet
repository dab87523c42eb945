// The canvas, and what can be done to it.
import browser
import extra/gestures
import extra/zoomable/buttons { Buttons }
import ./cafe/history { breakfast_count }
import ./paint/picture { Picture, Studio }
import ./selection
import ./sign/point { Point }
import ./transitions
import ./viewpoint

var density = 1.0

live wanted = Picture {
  camera: viewpoint.camera,
  density: @density,
  served: breakfast_count,
  lettering: transitions.lettering,
  dusk: transitions.dusk,
  strands: selection.lights.strands,
  tags: selection.tied_tags,
  picked: selection.picked,
}

fn measure(canvas: HTMLCanvasElement) {
  box = canvas.get_bounding_client_rect()
  @density = min(window.device_pixel_ratio, 2.0)
  viewpoint.resize(box.width, box.height)
}

fn keep_painted(canvas: HTMLCanvasElement) {
  pen = canvas.get_context("2d") else return
  measure(canvas)
  ResizeObserver(_ => measure(canvas)).observe(canvas)
  var studio = Studio()
  loop {
    _ = await Window.next_frame()
    shown = copy @wanted
    fit(canvas, shown)
    if studio.paint(pen, shown) { await until @wanted != shown }
  }
}

// Setting a canvas's size is slow, even if it's the same.
fn fit(canvas: HTMLCanvasElement, picture: Picture) {
  width = (picture.camera.width * picture.density).round()
  height = (picture.camera.height * picture.density).round()
  if F64(canvas.width) != width { canvas.width = width }
  if F64(canvas.height) != height { canvas.height = height }
}

fn press_key(event: KeyEvent) {
  motion = gestures.key(event, viewpoint.camera.width, viewpoint.camera.height) else return
  event.prevent_default()
  viewpoint.follow(motion)
}

pub view Stage() {
  var pointers = gestures.Pointers.new()

  <div class="stage">
    <canvas
      class="sign"
      role="img"
      tabindex="0"
      aria-label="A café sign with an octopus. {selection.words.aloud()}"
      on.mount={await keep_painted(element)}
      on.pointerdown={if event.button == 0 { @pointers.press(event) }}
      on.pointermove={if @pointers.move(event) is some(motion) { viewpoint.follow(motion) }}
      on.pointerup={
        if @pointers.lift(event) {
          selection.pick(selection.breakfast_at(Point(event.x, event.y)))
        }
      }
      on.pointercancel={@pointers.cancel(event)}
      on.wheel.prevent={viewpoint.follow(gestures.wheel(event, always_zooms: true))}
      on.keydown={press_key(event)}
    ></canvas>
    <Buttons
      can_zoom_in={viewpoint.can_zoom_in}
      can_zoom_out={viewpoint.can_zoom_out}
      on.zoom={
        if value == 0.0 {
          viewpoint.show_all()
        } else {
          viewpoint.zoom_by(value, viewpoint.camera.center())
        }
      }
    />
  </div>
}
