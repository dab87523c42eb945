// Each thing on the menu, seen from above. A full-sized plate has a radius of 50.
import browser
import ../cafe/menu { Item }
import ../sign/point { Point, Rect }
import ./brush { Pen, Sheet, disc, line, oval, placed, ring, shape }

const middle = Point {}
const china = "#fffcf4"
const china_edge = "#5a3a3a"
const china_blue = "#4a86a8"

pub fn paint_item(pen: Pen, item: Item) {
  match item {
    :coffee => cup(pen, "#3f2214", "#b98552")
    :tea => tea(pen)
    :cocoa => cocoa(pen)
    :juice => juice(pen)
    :kipper => kipper(pen)
    :bacon_roll => bacon_roll(pen)
    :fry_up => fry_up(pen)
    :toast => toast(pen)
    :egg => on_plate(pen, () => egg(pen))
    :porridge => porridge(pen)
    :grapefruit => grapefruit(pen)
    :pancake => on_plate(pen, () => pancake(pen))
    :bun => bun(pen)
    :birthday_bun => birthday_bun(pen)
    :small_pancake => on_saucer(pen, () => pancake(pen))
    :sausage => on_plate(pen, () => sausage(pen))
    :small_sausage => on_saucer(pen, () => sausage(pen))
    :crust => on_saucer(pen, () => line(pen, "M-34 28 V-12 Q-34 -30 -10 -30 H30", 22.0, "#a9642a"))
  }
}

fn dish(pen: Pen, radius: F64, color: Str = china) {
  disc(pen, Point(1.5, 3.0), radius, "rgb(40 10 20 / 0.22)")
  disc(pen, middle, radius, color)
  ring(pen, middle, radius, 1.6, china_edge)
}

fn plate(pen: Pen, radius: F64 = 47.0) {
  dish(pen, radius)
  ring(pen, middle, radius - 5.0, 2.2, china_blue)
}

fn on_plate(pen: Pen, food: fn()) {
  plate(pen)
  food()
}

fn on_saucer(pen: Pen, food: fn()) {
  plate(pen, radius: 35.0)
  placed(pen, middle, 0.5, () => food())
}

fn cup(pen: Pen, drink: Str, froth: Str) {
  plate(pen, radius: 42.0)
  line(pen, "M20 8 L42 17", 13.0, china_edge)
  dish(pen, 28.0)
  line(pen, "M20 8 L42 17", 9.8, china)
  disc(pen, middle, 22.5, drink)
  line(pen, "M-16 -4 A17 17 0 0 1 -3 -16", 3.0, froth)
}

fn tea(pen: Pen) {
  cup(pen, "#d98a2b", "#f6cf86")
  line(pen, "M-12 12 L-27 27", 1.4, china_edge)
  shape(pen, "M-29 21 l9 8 l-9 10 l-9 -8 Z", "#3f9363")
}

fn cocoa(pen: Pen) {
  cup(pen, "#96603f", "#c99a78")
  line(pen, "M-8 5 l3 3 M7 -7 l3 1", 10.0, "#fff4ee")
  line(pen, "M8 9 l2 -2", 9.0, "#f9bcc6")
}

fn juice(pen: Pen) {
  dish(pen, 31.0, color: "#dff0f0")
  disc(pen, middle, 25.0, "#ffa51f")
  line(pen, "M-18 -4 A19 19 0 0 1 -4 -18", 3.0, "#ffd98a")
  line(pen, "M2 2 L32 -32", 6.0, "#d8453a")
}

fn kipper(pen: Pen) {
  plate(pen)
  shape(pen, "M-38 6 Q-14 -26 22 -7 L36 -20 L33 -3 L40 10 L23 2 Q-6 28 -38 6 Z", "#a85a22")
  line(pen, "M-19 3 L20 -2 M-12 -7 l3 8 l-1 9 M-2 -8 l3 8 l-1 8 M8 -7 l3 6 l-1 6", 1.8, "#efbb6a")
  disc(pen, Point(-27.0, 2.0), 2.2, "#2a1520")
  shape(pen, "M2 24 L24 16 A12 12 0 0 1 2 24 Z", "#f6d743")
}

fn rasher(pen: Pen) {
  path = "M-34 0 q8 -8 17 0 t17 0 t17 0 t17 0"
  line(pen, path, 13.0, "#b5382f")
  line(pen, path, 3.0, "#f4b9a0")
}

fn bacon_roll(pen: Pen) {
  plate(pen)
  for y in [-8.0, 10.0] { placed(pen, Point(0.0, y), 0.95, () => rasher(pen)) }
  disc(pen, middle, 27.0, "#cf8f42")
  disc(pen, Point(-2.0, -2.0), 22.0, "#e8b467")
  line(pen, "M-10 -8 l3 -2 M4 -12 l3 1 M8 3 l3 -2 M-6 7 l3 2", 2.6, "#fff1cf")
}

fn egg(pen: Pen) {
  white = "M-30 -4 C-32 -30 -2 -34 12 -26 C38 -22 34 8 24 18 C14 38 -34 30 -30 -4 Z"
  line(pen, white, 4.0, "#dba85c")
  shape(pen, white, "white")
  disc(pen, middle, 13.0, "#fbae17")
  disc(pen, Point(-4.0, -4.0), 3.0, "#ffe49a")
}

fn sausage(pen: Pen) {
  line(pen, "M-25 10 Q0 -16 25 2", 19.0, "#8c4026")
  line(pen, "M-20 3 Q-4 -11 12 -6", 3.0, "#c9805a")
}

fn fry_up(pen: Pen) {
  plate(pen)
  disc(pen, Point(20.0, -15.0), 14.0, "#e0622a")
  line(pen, "M15 -20 h3 M23 -18 l2 2 M18 -11 h3", 3.6, "#f8a660")
  placed(pen, Point(-14.0, -13.0), 0.62, () => egg(pen))
  placed(pen, Point(0.0, 12.0), 0.85, () => rasher(pen))
  placed(pen, Point(0.0, 27.0), 0.62, () => sausage(pen))
}

fn toast(pen: Pen) {
  plate(pen)
  slice = "M-22 26 V-6 C-36 -16 -24 -31 0 -29 C24 -31 36 -16 22 -6 V26 Z"
  shape(pen, slice, "#e6ac5a")
  line(pen, slice, 5.0, "#9c5a26")
  shape(pen, "M-8 -7 l14 -3 l3 13 l-14 3 Z", "#ffeb8c")
}

fn porridge(pen: Pen) {
  dish(pen, 43.0, color: china_blue)
  disc(pen, middle, 34.0, "#f0e0bd")
  line(pen, "M-2 0 c8 -6 12 8 0 11 c-20 2 -20 -24 0 -26", 3.6, "#dd9a2c")
  line(pen, "M18 -10 L42 -34", 6.0, "#b9c2c7")
}

fn grapefruit(pen: Pen) {
  plate(pen)
  disc(pen, middle, 33.0, "#f7b733")
  disc(pen, middle, 29.0, "#fff1d6")
  disc(pen, middle, 26.0, "#f2606a")
  line(pen, "M-26 0 H26 M0 -26 V26 M-18 -18 L18 18 M18 -18 L-18 18", 2.2, "#fff1d6")
}

fn pancake(pen: Pen) {
  disc(pen, middle, 35.0, "#efc273")
  disc(pen, middle, 29.0, "#d9913a")
  oval(pen, Point(3.0, 4.0), Point(19.0, 15.0), 0.6, "#a9561c")
  shape(pen, "M-8 -5 l12 -4 l4 12 l-12 4 Z", "#ffeb8c")
}

fn bun(pen: Pen) {
  plate(pen)
  disc(pen, middle, 30.0, "#c47a35")
  line(pen, "M0 0 c8 -4 10 9 -1 10 c-16 0 -16 -22 1 -22 c22 0 26 28 4 34", 4.4, "#fff3e0")
}

fn birthday_bun(pen: Pen) {
  bun(pen)
  disc(pen, Point(0.0, -35.0), 15.0, "rgb(255 205 70 / 0.55)")
  line(pen, "M0 2 V-23", 8.0, "#3f9fd0")
  shape(pen, "M0 -47 C10 -34 7 -27 0 -27 C-7 -27 -10 -34 0 -47 Z", "#ff7a1a")
}

// The items painted ahead of time, since a frame may have thousands of them.
pub type Shelf { sheets: List<Sheet> }

pub fn Shelf.new(pixels: F64) -> Shelf {
  sheets = Item.all.map(item => {
    sheet = Sheet(Rect.around(middle, 52.0), pixels / 104.0)
    paint_item(sheet.pen, item)
    sheet
  })

  Shelf { sheets }
}

pub fn Shelf.set_down(self, pen: Pen, item: Item, center: Point, radius: F64) {
  canvas = @sheets[Int(item)].pen.canvas
  pen.draw_image(canvas, center.x - radius, center.y - radius, 2.0 * radius, 2.0 * radius)
}
