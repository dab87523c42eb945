// The board that she's painted on, with its ribbon and its words.
import browser
import ../cafe/ledger { Seat }
import ../noise { noise, wobble }
import ../sign/anatomy
import ../sign/arch
import ../sign/milestones { Milestone }
import ../sign/palette { pair_color }
import ../sign/point { Point }
import ../sign/wording { Relettering }
import ./brush { Pen, board_green, cream, disc, faint, gold, ink, line, placed, ring, shape }
import ./lettering { Line }

const edge = "M-385 -206 A26 26 0 0 0 -359 -232 Q0 -400 359 -232 A26 26 0 0 0 385 -206"
  + " V274 A26 26 0 0 0 359 300 H-359 A26 26 0 0 0 -385 274 Z"

const headline = Line {
  foot: Point(0.0, arch.foot),
  height: arch.letter_height,
  width: arch.width,
  radius: arch.radius,
  color: gold,
  shade: "#8f2c26",
  name_colors: (pair_color(:first), pair_color(:second)),
}

const on_ribbon = Line {
  foot: Point(0.0, 251.0),
  height: 24.0,
  width: 540.0,
  radius: -9000.0,
  color: "#8f2420",
  shade: none,
}

const footnote = Line {
  foot: Point(0.0, 282.0),
  height: 10.0,
  width: 560.0,
  radius: -9000.0,
  color: cream,
  shade: none,
}

pub fn paint_board(pen: Pen) {
  shape(pen, edge, board_green)
  pen.save()
  pen.clip(Path2D(edge))
  paint_planks(pen)
  line(pen, edge, 21.0, gold)
  line(pen, edge, 18.5, board_green)
  pen.restore()
  line(pen, edge, 11.0, "#3a2019")
  line(pen, edge, 6.5, "#a8442f")
  mirrored(pen, () => paint_flourish(pen))
}

// Paints something on the right, and again on the left.
fn mirrored(pen: Pen, paint: fn()) {
  paint()
  pen.save()
  pen.scale(-1, 1)
  paint()
  pen.restore()
}

fn paint_planks(pen: Pen) {
  for plank in 0..8 { line(pen, "M-390 {plank * 76 - 270} h780", 0.9, "#0c2c35") }
  for streak in 0..150 {
    (x, y) = (wobble(streak, 10) * 420.0 - 60.0, wobble(streak, 11) * 310.0)
    length = 40.0 + 110.0 * noise(streak, 12)
    color = if streak % 2 == 0 { "#17424c" } else { "#10343d" }
    line(pen, "M{x} {y} q{length / 2.0} {4.0 * wobble(streak, 13)} {length} 0", 0.9, color)
  }
}

fn paint_ribbon(pen: Pen) {
  mirrored(pen, () => {
    shape(pen, "M270 226 L346 222 L330 243 L348 262 L270 266 Z", "#dcc79f")
    shape(pen, "M270 254 H290 L270 266 Z", "#9b8461")
  })

  shape(pen, "M-290 214 Q0 224 290 214 V254 Q0 264 -290 254 Z", cream)
}

fn paint_flourish(pen: Pen) {
  line(
    pen,
    "M358 -110 V-150 C358 -196 306 -196 306 -166 C306 -148 332 -146 332 -162 C332 -170 321 -171 320 -165",
    1.6,
    gold,
  )
  line(pen, "M358 -110 C358 -138 334 -136 335 -122 C336 -114 346 -115 346 -121", 1.3, gold)
  disc(pen, Point(358.0, -101.0), 2.2, gold)
}

// Each arm holds the brass number of its stool.
pub fn paint_stool_numbers(pen: Pen) {
  for seat in Seat.all[1..] {
    center = anatomy.curl_of(seat)
    disc(pen, center, 9.5, gold)
    ring(pen, center, 9.5, 1.4, ink)
    foot = center + Point(0.0, 5.0)
    lettering.write(pen, "{Int(seat)}", Line { ..footnote, foot, color: ink })
  }
}

pub fn paint_years(pen: Pen, all: [Milestone], scale: F64) {
  for milestone in all.filter(it => it.shows_at(scale)) {
    outward = milestone.outward
    placed(pen, milestone.edge + outward * 0.6, 1.0 / scale, () => {
      line(pen, "M0 0 l{outward.x * 6.0} {outward.y * 6.0}", 1.2, gold)
      brush.print(
        pen,
        "{milestone.year}",
        Point(outward.x * 23.0, outward.y * 16.0),
        12.0,
        40.0,
        gold,
      )
    })
  }
}

pub fn paint_words(pen: Pen, words: Relettering) {
  Relettering { before, after, progress } = words
  paint_ribbon(pen)
  reletter(pen, before.headline, after.headline, headline, progress)
  reletter(pen, before.ribbon, after.ribbon, on_ribbon, progress)
  reletter(pen, before.footnote, after.footnote, footnote, progress)
}

fn reletter(pen: Pen, before: Str, after: Str, place: Line, progress: F64) {
  wiping = 0.2
  if before == after {
    lettering.write(pen, after, place)
  } else if progress < wiping {
    faint(pen, (1.0 - progress / wiping).pow(3.0), () => lettering.write(pen, before, place))
  } else {
    lettering.write(pen, after, place, progress: (progress - wiping) / (1.0 - wiping))
  }
}
