// Writing a line of the sign with a flat brush.
import browser
import ../sign/alphabet
import ../sign/pigment { Color }
import ../sign/point { Point }
import ./brush { Pen, cream }

// A line is centered on `foot`, and arches with this radius. It's written smaller if it would be
// wider than `width`. With `name_colors`, the words on each side of an ampersand have their own.
pub data Line {
  foot: Point,
  height: F64,
  width: F64,
  radius: F64,
  color: Literal,
  shade: Literal?,
  name_colors: (Color, Color)? = none,
}

// No stroke of any letter is longer than this.
const longest_stroke = 42.0

// `progress` is how much has been written, from 0 to 1.
pub fn write(pen: Pen, text: Str, line: Line, progress: F64 = 1.0) {
  capitals = text.upper_ascii()
  width = alphabet.width_of(capitals)
  scale = min(line.height / alphabet.height, line.width / width)
  raised = (line.height - scale * alphabet.height) / 2.0

  // The brush is on three letters at a time, which looks more fluent than one.
  var remaining = progress * F64(capitals.char_count() + 2) / 3.0, left = -width / 2.0
  var at = 0
  for letter in capitals.chars {
    (advance, path) = alphabet.glyph(letter) else panic("the alphabet lacks a letter")
    pen.save()
    pen.translate(line.foot.x, line.foot.y - raised + line.radius)
    pen.rotate((left + advance / 2.0) * scale / line.radius)
    pen.translate(0, -line.radius)
    pen.scale(scale, scale)
    pen.translate(-advance / 2.0, -alphabet.height)
    if remaining > 0.0 {
      write_letter(pen, path, line.color_at(capitals, at), line.shade, remaining)
    }

    pen.restore()
    left += advance + alphabet.gap
    remaining -= 1.0 / 3.0
    at += 1
  }
}

fn Line.color_at(self, text: Str, at: Int) -> Text {
  (first, second) = @name_colors else return @color
  (name, some(_)) = text.cut('&') else return @color
  ampersand = name.char_count()
  if at < ampersand { first.css() } else if at > ampersand { second.css() } else { cream }
}

fn write_letter(pen: Pen, path: Str, color: Str, shade: Literal?, progress: F64) {
  if progress < 0.99 {
    pen.set_line_dash([progress * longest_stroke, longest_stroke])
  }

  if shade is some(dark) {
    for depth in [0.7, 0.35] { drag_brush(pen, path, Point(depth, depth), dark) }
  }

  drag_brush(pen, path, Point {}, color)
}

// Three thin lines side by side make strokes that are thick going down and thin going across.
fn drag_brush(pen: Pen, path: Str, offset: Point, color: Str) {
  for bristle in [-1.0, 0.0, 1.0] {
    brush.placed(
      pen,
      offset + Point(0.4, -0.06) * bristle,
      1.0,
      () => brush.line(pen, path, 0.8, color),
    )
  }
}
