// When the browser resets its graphics, it gives each canvas back blank, one at a time.
import browser

// How many times a canvas that's watched has come back.
pub var count = 0

pub fn watch(canvas: HTMLCanvasElement) { canvas.on_contextrestored(_ => @count += 1) }
