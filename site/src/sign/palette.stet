// The colors of what's lit.
import ../cafe/life { Life, Row }
import ../cafe/pair { Side }
import ./pigment { Color, hex }

pub const frost = hex(0xcdeeff)

const tints = [0xffd45e, 0xff8f66, 0xff9fd0, 0xa5e887, 0xbba6ff, 0x62e0cf]

// The colors of a pair. Neither is blue, since that's for uncollected orders.
pub table pair_color(side: Side) -> Color {
  :first  => hex(0xe9a825)
  :second => hex(0xf5629f)
}

// An order keeps its color all through a life, so that going back to an old one can be seen.
pub fn tint(life: Life, row: Row) -> Color {
  if not row.is_collected { return frost }
  hex(tints[place_of_order(life, row) % tints.size])
}

// How many different orders are listed before this row's.
pub fn place_of_order(life: Life, row: Row) -> Size {
  orders = Set.of((life.chapters + life.exceptions).map(other => other.order)).keys()
  orders.find(row.order) else panic("the row is one of this life's")
}
