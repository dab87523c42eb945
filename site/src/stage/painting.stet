// Keeps the canvas painted with what the page wants, even after the browser resets its graphics.
import browser
import ../choice
import ../paint/brush { Pen }
import ../paint/picture { Picture, Studio }
import ../paint/resets
import ../selection
import ../transitions
import ../viewpoint

var density = 1.0

live wanted = Picture {
  camera: viewpoint.camera,
  density: @density,
  served: transitions.served,
  lettering: transitions.lettering,
  dusk: transitions.dusk,
  strands: selection.lights.strands,
  tags: selection.shown_tags,
  picked: choice.picked,
}

fn measure(canvas: HTMLCanvasElement) {
  box = canvas.get_bounding_client_rect()
  @density = min(window.device_pixel_ratio, 2.0)
  viewpoint.resize(box.width, box.height)
}

pub fn keep_painted(canvas: HTMLCanvasElement) {
  pen = canvas.get_context("2d") else return
  measure(canvas)
  ResizeObserver(_ => measure(canvas)).observe(canvas)
  resets.watch(canvas)
  loop { await paint_until_reset(canvas, pen) }
}

// A reset wipes the studio's sheets too, so each call starts with new ones.
fn paint_until_reset(canvas: HTMLCanvasElement, pen: Pen) {
  so_far = copy resets.count
  var studio = Studio()
  loop {
    _ = await Window.next_frame()
    if resets.count != so_far { return }
    shown = copy @wanted
    fit(canvas, shown)
    if studio.paint(pen, shown) { await until @wanted != shown or resets.count != so_far }
  }
}

// Setting a canvas's size is slow, even if it's the same.
fn fit(canvas: HTMLCanvasElement, picture: Picture) {
  width = (picture.camera.width * picture.density).round()
  height = (picture.camera.height * picture.density).round()
  if F64(canvas.width) != width { canvas.width = width }
  if F64(canvas.height) != height { canvas.height = height }
}
