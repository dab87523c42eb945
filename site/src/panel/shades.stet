// The panel's own colors.
import colors
import ../cafe/life { Life, Row }
import ../cafe/pair { Side }
import ../sign/palette { frost, pair_color, place_of_order }
import ../sign/pigment { Color, hex }

// How much white is added to a color, or below zero, how much black.
const shades = [0.0, 0.55, -0.3, 0.3, -0.5, 0.75]

// Beside a pair's sign, each order is a shade of its owner's color.
pub fn shade(life: Life, row: Row, side: Side) -> Color {
  if not row.is_collected { return frost }
  amount = shades[place_of_order(life, row) % shades.size]
  pair_color(side).toward(hex(if amount < 0.0 { 0x000000 } else { 0xffffff }), amount.abs())
}

// `Color.css` is for the canvas. A style won't take its text, and it rounds down.
pub fn for_style(color: Color) -> colors.Color {
  colors.rgb(nearest(color.red), nearest(color.green), nearest(color.blue))
}

fn nearest(level: F64) -> u8 { u8(level.round().to_int() else panic("a level is finite")) }
