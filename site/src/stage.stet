// The canvas, and what can be done to it.
import browser
import ./cafe/history { breakfast_count }
import ./paint/picture { Picture, Studio }
import ./sign/camera { Camera }

var camera = Camera {}
var density = 1.0

live wanted = Picture { camera: @camera, density: @density, served: breakfast_count }

fn measure(canvas: HTMLCanvasElement) {
  box = canvas.get_bounding_client_rect()
  @density = min(window.device_pixel_ratio, 2.0)
  @camera.width = max(box.width, 1.0)
  @camera.height = max(box.height, 1.0)
}

fn keep_painted(canvas: HTMLCanvasElement) {
  pen = canvas.get_context("2d") else return
  measure(canvas)
  ResizeObserver(_ => measure(canvas)).observe(canvas)
  var studio = Studio()
  loop {
    _ = await Window.next_frame()
    shown = copy @wanted
    fit(canvas, shown)
    if studio.paint(pen, shown) { await until @wanted != shown }
  }
}

// Setting a canvas's size is slow, even if it's the same.
fn fit(canvas: HTMLCanvasElement, picture: Picture) {
  width = (picture.camera.width * picture.density).round()
  height = (picture.camera.height * picture.density).round()
  if F64(canvas.width) != width { canvas.width = width }
  if F64(canvas.height) != height { canvas.height = height }
}

pub view Stage() {
  <div class="stage">
    <canvas role="img" aria-label="The café's sign" on.mount={await keep_painted(element)}></canvas>
  </div>
}
