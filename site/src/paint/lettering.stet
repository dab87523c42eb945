// Writing a line of the sign with a flat brush.
import browser
import ../sign/alphabet
import ../sign/point { Point }
import ./brush { Pen }

// A line is centered on `foot`, and arches with this radius. It's written smaller if it would be
// wider than `width`.
pub data Line { foot: Point, height: F64, width: F64, radius: F64, color: Literal, shade: Literal? }

// No stroke of any letter is longer than this.
const longest_stroke = 42.0

// `progress` is how much has been written, from 0 to 1.
pub fn write(pen: Pen, text: Str, line: Line, progress: F64 = 1.0) {
  capitals = text.upper_ascii()
  width = alphabet.width_of(capitals)
  scale = min(line.height / alphabet.height, line.width / width)
  raised = (line.height - scale * alphabet.height) / 2.0

  // The brush is on three letters at a time, which looks more fluent than one.
  var remaining = progress * F64(capitals.char_count() + 2) / 3.0, left = -width / 2.0
  for letter in capitals.chars {
    (advance, path) = alphabet.glyph(letter) else panic("the alphabet lacks a letter")
    pen.save()
    pen.translate(line.foot.x, line.foot.y - raised + line.radius)
    pen.rotate((left + advance / 2.0) * scale / line.radius)
    pen.translate(0, -line.radius)
    pen.scale(scale, scale)
    pen.translate(-advance / 2.0, -alphabet.height)
    if remaining > 0.0 { write_letter(pen, path, line, remaining) }
    pen.restore()
    left += advance + alphabet.gap
    remaining -= 1.0 / 3.0
  }
}

fn write_letter(pen: Pen, path: Str, line: Line, progress: F64) {
  if progress < 0.99 {
    pen.set_line_dash([progress * longest_stroke, longest_stroke])
  }

  if line.shade is some(shade) {
    for depth in [0.7, 0.35] { drag_brush(pen, path, Point(depth, depth), shade) }
  }

  drag_brush(pen, path, Point {}, line.color)
}

// Three thin lines side by side make strokes that are thick going down and thin going across.
fn drag_brush(pen: Pen, path: Str, offset: Point, color: Str) {
  for bristle in [-1.0, 0.0, 1.0] {
    brush.placed(
      pen,
      offset + Point(0.4, -0.06) * bristle,
      1.0,
      () => brush.line(pen, path, 0.8, color),
    )
  }
}
