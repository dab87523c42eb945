// The color of a dab. It starts as the color of what was ordered, is shaded to suit its place on
// her body, and has been fading in the salt air ever since.
import ../cafe/calendar { Day, day_count }
import ../cafe/ledger { Breakfast }
import ../cafe/menu { Item, Order }
import ../noise { noise, wobble }
import ./anatomy
import ./lattice
import ./point { Point }
import ./survey { Spot }

part proofs/pigment

pub data Color { red: F64, green: F64, blue: F64 }
pub Color is vector

pub fn hex(code: Int) -> Color {
  Color { red: F64(code >> 16), green: F64((code >> 8) & 255), blue: F64(code & 255) }
}

pub fn Color.toward(self, other: Color, amount: F64) -> Color {
  self + (other - self) * amount.clamp(0.0, 1.0)
}

pub fn Color.is_dark(self) -> Bool { 0.3 * @red + 0.59 * @green + 0.11 * @blue < 120.0 }

fn channel(level: F64) -> Int { level.to_int_clamped(0, 255) }

pub fn Color.css(self) -> Text { "rgb({channel(@red)},{channel(@green)},{channel(@blue)})" }

const chalk = hex(0xecd9c6)
const cream = hex(0xfff0d2)
const shadow = hex(0x6e1435)
const blush = hex(0xe8405f)

table paint_for(item: Item) -> Int {
  :kipper                                   => 0xb3203c
  :bacon_roll or :sausage or :small_sausage => 0xd42f34
  :fry_up                                   => 0xe8452c
  :toast or :crust                          => 0xf5692a
  :grapefruit                               => 0xf7545c
  :egg                                      => 0xfb8c2c
  :pancake or :small_pancake                => 0xfa8546
  :bun or :birthday_bun                     => 0xf87270
  :porridge                                 => 0xfba262
  :coffee or :tea or :cocoa or :juice       => 0xd9482b
}

// How much of its color a dab has lost, in hundred-thousandths.
pub fn fading(day: Day) -> Int { 6 * (day_count - 1 - day) }

pub proof fn older_paint_has_faded_more(older: Day, newer: Day) {
  require older < newer
  claim 0 <= fading(newer) < fading(older) < 70_000
}

fn dish_of(order: Order) -> Item { order.first_where(item => not item.is_drink) else order[0] }

fn faded(dish: Item, day: Day) -> Color {
  hex(paint_for(dish)).toward(chalk, F64(fading(day)) / 100_000.0)
}

pub fn color_of(breakfast: Breakfast, spot: Spot) -> Color {
  paint = faded(dish_of(breakfast.order), breakfast.day)
  shaded = if breakfast.seat == :hatch { on_head(paint, spot) } else { on_arm(paint, spot) }
  shaded * (1.0 + 0.05 * wobble(spot.cell, 6))
}

// No place is further than this from its limb's spine or shoulder.
pub fn is_on_a_limb(spot: Spot) -> Bool { spot.across.abs() <= 1.2 and spot.along.abs() <= 1000.0 }

// Her paints are all reds and oranges, so a paler one has more green and blue, and is lighter.
spec fn is_paler_by(a: Color, b: Color, margin: F64) -> Bool {
  a.green - b.green >= margin
    and a.blue - b.blue >= margin
    and (a.red + a.green + a.blue) - (b.red + b.green + b.blue) >= margin
}

// Had a breakfast been served even a day earlier, its dab would be paler, however it's shaded.
pub proof fn older_paint_is_paler(older: Breakfast, newer: Breakfast, spot: Spot) {
  require older.day < newer.day and older.order == newer.order and older.seat == newer.seat
  require is_on_a_limb(spot)

  spec a = color_of(older, spot)
  spec b = color_of(newer, spot)
  claim is_paler_by(a, b, 1e-8)

  // Rounding to the screen's levels can hide that, but never turns it round.
  claim channel(a.green) >= channel(b.green) and channel(a.blue) >= channel(b.blue)

  fresh = (faded(dish_of(older.order), older.day), faded(dish_of(older.order), newer.day))
  fading_pales(dish_of(older.order), older.day, newer.day)
  arms_keep_the_lead(fresh, spot)
  the_head_keeps_the_lead(fresh, spot)
  shaded = if older.seat == :hatch {
    (on_head(fresh.0, spot), on_head(fresh.1, spot))
  } else {
    (on_arm(fresh.0, spot), on_arm(fresh.1, spot))
  }

  brushwork_keeps_the_lead(shaded, 1.0 + 0.05 * wobble(spot.cell, 6))
  prove leads_by((a, b), 1e-8, 50.0)
  levels_keep_their_order(a.green, b.green)
  levels_keep_their_order(a.blue, b.blue)
}

// Proofs can follow this, and can't follow `pow`.
fn squared(x: F64) -> F64 { x * x }

// The arms are rounded and have a row of suckers, from where they part at the web.
fn on_arm(color: Color, spot: Spot) -> Color {
  parted = ((spot.along - 30.0) / 50.0).clamp(0.0, 1.0)
  rounded = color.toward(shadow, parted * 0.34 * squared(spot.across - 0.2))
  if spot.stride < 4.5 { return rounded }

  from_sucker = Point(spot.stride % 0.9 - 0.45, spot.across - 0.45).length()
  if from_sucker < 0.13 { return rounded.toward(shadow, 0.3) }
  if from_sucker < 0.3 { return rounded.toward(cream, 0.7) }
  if from_sucker < 0.38 { rounded.toward(shadow, 0.22) } else { rounded }
}

// Each is a center and a radius.
const freckles = [
  (Point(34.0, -152.0), 9.0), (Point(55.0, -131.0), 6.5), (Point(33.0, -126.0), 4.5),
  (Point(12.0, -165.0), 5.0), (Point(61.0, -110.0), 4.0), (Point(-60.0, -106.0), 4.5),
]

fn on_head(color: Color, spot: Spot) -> Color {
  at = lattice.center_of(spot.cell)
  clear_of_arms = ((spot.along - 35.0) / 35.0).clamp(0.0, 1.0)
  var shaded = color.toward(shadow, clear_of_arms * 0.26 * squared(squared(spot.across + 0.12)))
  shaded = shaded.toward(cream, 0.5 * glow(at, Point(-34.0, -148.0), 34.0))
  shaded = shaded.toward(blush, cheek(at, anatomy.eyes[0]))
  shaded = shaded.toward(blush, cheek(at, anatomy.eyes[1]))

  is_freckle = freckles.any(((center, radius)) => (at - center).length() < radius)
  if is_freckle { shaded.toward(shadow, 0.24) } else { shaded }
}

fn cheek(at: Point, eye: Point) -> F64 { 0.6 * glow(at, Point(eye.x * 1.3, eye.y + 22.0), 15.0) }

// From 1 at the center, smoothly down to 0 at the radius.
fn glow(at: Point, center: Point, radius: F64) -> F64 {
  claim if (at - center).x.abs() <= 1e4
      and (at - center).y.abs() <= 1e4
      and 1.0 <= radius <= 100.0 {
    0.0 <= result <= 1.2
  }

  nearness = max(0.0, 1.0 - (at - center).length() / radius)
  nearness * nearness * (3.0 - 2.0 * nearness)
}

test "the same breakfast in the same place is paler for every year of its age" (item: Item) {
  spot = Spot { cell: 0, along: 200.0, across: 0.0, angle: 0.0, stride: 9.0 }
  strengths = List.filled_by(30, year => {
    breakfast = Breakfast { customer: 0, day: year * 365, minute: 420, seat: :one, order: [item] }
    color = color_of(breakfast, spot)
    color.red - color.green
  })

  for year in 1..30 { expect strengths[year - 1] < strengths[year] }
}
