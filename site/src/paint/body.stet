// The parts of the octopus that aren't breakfasts: the undercoat, her eyes and her smile.
import browser
import math { tau }
import ../cafe/ledger { Seat }
import ../sign/anatomy { eye_radius, smile, smile_radius, smile_top }
import ../sign/point { Point }
import ./brush { Pen, cream, disc, faint, ink, line, oval, placed, ring, shape }

// The outline of all her limbs. `girths` has an entry for each seat.
pub fn silhouette(girths: [F64]) -> Path2D {
  path = Path2D()
  for seat in Seat.all {
    girth = girths[Int(seat)]
    ribs = anatomy.ribs_of(seat)
    edge = ribs.map(rib => rib.point(girth)) + ribs.map(rib => rib.point(-girth)).reversed()
    path.move_to(edge[0].x, edge[0].y)
    for at in 0..edge.size by (if seat == :hatch { 1 } else { 3 }) {
      path.line_to(edge[at].x, edge[at].y)
    }

    path.close_path()
  }

  path
}

pub fn paint_undercoat(pen: Pen, outline: Path2D) {
  pen.line_join = :round
  pen.line_width = 5
  pen.stroke_style = ink
  pen.stroke(outline)
  pen.fill_style = "#8a4a48"
  pen.fill(outline)
}

// `sorrow` is from 0 to 1, and lowers her eyelids and closes her mouth.
pub fn paint_face(pen: Pen, looking_at: Point, sorrow: F64) {
  for eye in anatomy.eyes {
    toward = looking_at - eye
    gaze = toward * (4.5 / max(toward.length(), 60.0))
    placed(pen, eye, 1.0, () => paint_eye(pen, gaze, sorrow, if eye.x < 0.0 { -1.0 } else { 1.0 }))
  }

  paint_mouth(pen, sorrow)
}

fn paint_mouth(pen: Pen, sorrow: F64) {
  pen.save()
  pen.clip(Path2D("M -20 {smile_top} h 40 v 20 h -40 Z"))
  disc(pen, smile, smile_radius, ink)
  oval(pen, smile + Point(0.0, 9.8), Point(5.0, 2.2), 0.0, "#ee7783")
  faint(pen, sorrow, () => {
    disc(pen, smile, smile_radius, "#ee9f7c")
    line(pen, "M-6 -32 Q.5 -37 7 -32", 2.0, ink)
  })

  pen.restore()
}

// `side` is -1 for the eye on the left, and 1 for the other.
fn paint_eye(pen: Pen, gaze: Point, sorrow: F64, side: F64) {
  pen.begin_path()
  pen.arc(0, 0, eye_radius, 0, tau)
  pen.clip()
  disc(pen, Point {}, eye_radius, "#fffaf0")
  disc(pen, gaze, 10.5, "#1f7078")
  disc(pen, gaze, 7.6, ink)
  disc(pen, gaze + Point(-3.4, -3.8), 2.8, "white")
  disc(pen, gaze + Point(3.4, 3.2), 1.2, "white")

  pen.rotate(side * (0.1 + 0.25 * sorrow))
  lid = "M -18 {-7.0 + 6.0 * sorrow} q 18 -7 36 0"
  shape(pen, "{lid} V -18 H -18 Z", "#d9705f")
  line(pen, lid, 1.8, ink)
  ring(pen, Point {}, eye_radius, 3.4, ink)
}
