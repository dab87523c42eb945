// The harbor at dawn, the café on the quay, and the beam that the sign hangs from.
import browser
import ../noise { noise, wobble }
import ../sign/point { Point, Rect }
import ./brush { Pen, cream, disc, faint, gold, line, oval, placed, ring, shape }

const horizon = 338.0
const quay = 404.0
const iron = "#2b2530"
const red = "#b8402c"

pub fn paint_harbor(pen: Pen, visible: Rect) {
  paint_sky(pen, visible)
  paint_headlands(pen)
  paint_sea(pen, visible)
  placed(pen, Point(-300.0, 378.0), 1.0, () => paint_boat(pen, red))
  placed(pen, Point(-392.0, 356.0), 0.55, () => paint_boat(pen, "#27495a"))
  placed(pen, Point(262.0, 360.0), 0.65, () => paint_boat(pen, "#d99a3d"))
  paint_quay(pen)
  paint_cafe(pen)
  paint_beam(pen, visible)
}

fn band(pen: Pen, visible: Rect, top: F64, bottom: F64) {
  pen.fill_rect(visible.left, top, visible.width(), max(bottom - top, 0.0))
}

fn paint_sky(pen: Pen, visible: Rect) {
  sky = pen.create_linear_gradient(0, -420, 0, horizon)
  sky.add_color_stop(0, "#8fb4c4")
  sky.add_color_stop(0.55, "#ded5c6")
  sky.add_color_stop(1, "#fbc690")
  pen.fill_style = sky
  band(pen, visible, visible.top, visible.bottom)
  disc(pen, Point(-236.0, horizon), 22.0, "#fff3d1")
  faint(pen, 0.35, () => {
    for cloud in 0..22 {
      (x, y) = (wobble(cloud, 14) * 760.0, wobble(cloud, 15) * 320.0 - 30.0)
      line(pen, "M{x} {y} h90 M{x + 30.0} {y - 9.0} h36 M{x + 50.0} {y + 9.0} h70", 11.0, "white")
    }
  })
}

fn paint_headlands(pen: Pen) {
  shape(pen, "M-1400 339 Q-900 230 -620 296 Q-470 290 -340 339 Z", "#a9a3a0")
  shape(pen, "M300 339 Q360 312 420 314 Q640 280 1100 339 Z", "#7d8c8c")
  shape(pen, "M398 316 L402 252 H412 L416 316 Z", cream)
  shape(pen, "M399 300 L400 286 H414 L415 300 Z M400 240 L407 232 L414 240 Z", red)
  shape(pen, "M403 240 h8 v11 h-8 Z", gold)
  line(pen, "M399 252 h16", 2.0, iron)
}

fn paint_sea(pen: Pen, visible: Rect) {
  sea = pen.create_linear_gradient(0, horizon, 0, horizon + 160.0)
  sea.add_color_stop(0, "#8fb2ae")
  sea.add_color_stop(1, "#2c6370")
  pen.fill_style = sea
  band(pen, visible, horizon, visible.bottom)
  faint(pen, 0.45, () => {
    for ripple in 0..110 {
      depth = 3.0 + 260.0 * noise(ripple, 16).pow(2.0)
      x = wobble(ripple, 17) * 720.0
      line(pen, "M{x} {horizon + depth} h{12.0 + depth / 6.0}", 1.0, cream)
    }
  })
}

fn paint_boat(pen: Pen, color: Str) {
  line(pen, "M8 -8 V-50", 1.6, iron)
  line(pen, "M-28 -10 L8 -48 L33 -14", 0.5, iron)
  shape(pen, "M-20 -8 V-24 H-2 V-8 Z", cream)
  shape(pen, "M-16 -20 h4 v5 h-4 Z M-9 -20 h4 v5 h-4 Z", iron)
  shape(pen, "M-30 -11 Q4 -6 35 -15 Q32 -2 24 2 H-26 Z", color)
}

fn paint_quay(pen: Pen) {
  for pile in -4..=4 { line(pen, "M{pile * 50} {quay + 4.0} v34", 6.0, "#3f332f") }
  line(pen, "M-216 {quay + 3.0} H216", 7.0, "#6b4d3c")
}

fn paint_cafe(pen: Pen) {
  shape(pen, "M-170 {quay} V322 H170 V{quay} Z", "#f0e2c6")
  shape(pen, "M-180 324 L-166 312 H166 L180 324 Z", "#43515c")
  shape(pen, "M-112 344 h224 v56 h-224 Z M126 354 h32 v24 h-32 Z", "#fbd37f")
  line(pen, "M-112 344 h224 v56 h-224 Z M126 354 h32 v24 h-32 Z M122 379 h40", 2.4, "#1d4c57")
  shape(pen, "M-156 {quay} V352 h28 V{quay} Z", "#1d4c57")
  disc(pen, Point(-142.0, 367.0), 6.0, "#fbd37f")
  paint_counter(pen)
  for stripe in 0..19 {
    left = -180.5 + 19.0 * F64(stripe)
    path = "M{left * 0.95} 324 h18.1 L{left + 19.0} 342 a9.5 6 0 0 1 -19 0 Z"
    shape(pen, path, if stripe % 2 == 0 { red } else { "#fff8e8" })
  }
}

// She's at work behind it, with an arm for each stool.
fn paint_counter(pen: Pen) {
  for stool in 0..8 {
    x = -91.0 + 26.0 * F64(stool)
    line(pen, "M0 376 C{x * 0.5} 382 {x * 0.7} 358 {x} 370", 2.4, "#e0603f")
    shape(pen, "M{x - 2.5} 373 h5 v5 h-5 Z", "white")
    line(pen, "M{x} 390 v9", 1.6, iron)
    line(pen, "M{x - 5.0} 389 h10", 3.4, red)
  }

  oval(pen, Point(0.0, 366.0), Point(10.0, 12.0), 0.0, "#e0603f")
  line(pen, "M-4 368 v.5 M4 368 v.5", 2.2, iron)
  line(pen, "M-109 380 h218", 4.0, "#6b4d3c")
}

fn paint_beam(pen: Pen, visible: Rect) {
  line(
    pen,
    "M{min(visible.left, -400.0)} -334 H384 c26 0 26 26 8 26 c-10 0 -10 -12 -2 -12",
    6.0,
    iron,
  )
  for x in [-290.0, 290.0] {
    for link in 0..5 {
      y = -330.0 + 16.0 * F64(link)
      ring(pen, Point(x, y), 5.0, 2.2, iron)
      line(pen, "M{x} {y + 3.0} v10", 2.8, iron)
    }
  }

  placed(pen, Point(340.0, -337.0), 0.8, () => paint_gull(pen))
}

fn paint_gull(pen: Pen) {
  line(pen, "M-2 0 v-7 M3 0 v-7 M-13 -20 l-6 1.5", 1.6, "#e2962f")
  shape(pen, "M-14 -20 C-14 -27 -4 -27 -4 -18 Q8 -18 20 -10 Q-14 2 -13 -16 Z", "white")
  shape(pen, "M-5 -15 Q8 -20 23 -10 Q0 -4 -5 -15 Z", "#8493a0")
}
