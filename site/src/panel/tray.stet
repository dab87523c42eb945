import browser
import ../cafe/menu { Item, Order }
import ../paint/brush
import ../paint/crockery
import ../sign/point { Point }

// A picture of an order. It's only decoration, so a screen reader skips it.
pub view Tray(order: Order) {
  <span class="tray" aria-hidden="true">
    for at, item in order key (at, item) {
      <canvas width="74" height="74" on.mount={await keep_painted(element, item)}></canvas>
    }
  </span>
}

// The browser gives a canvas back blank after it has reset its graphics.
fn keep_painted(canvas: HTMLCanvasElement, item: Item) {
  pen = canvas.get_context("2d") else return
  loop {
    brush.placed(pen, Point(37.0, 37.0), 0.71, () => crockery.paint_item(pen, item))
    _ = await canvas.next_contextrestored()
  }
}
