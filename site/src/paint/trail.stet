// What stays lit when the sign is dimmed: the dabs, their tags, and a ring round the picked one.
import browser
import ../sign/camera { Camera }
import ../sign/pigment { Color }
import ../sign/point { Point }
import ../sign/spotlight { Strand, are_few }
import ../sign/tags { Tied, item_width, lit_dab_radius, lit_radius, rim }
import ../world
import ./brush { Pen, disc, faint, ink, line, night, placed, print, ring }
import ./crockery

// From afar a dab is about a pixel, so the fewer there are, the larger each is drawn.
pub fn paint_strand(pen: Pen, strand: Strand, camera: Camera) {
  is_rare_meeting = strand.shine == :together and are_few(strand.mornings)
  is_spark = strand.shine == :spark or is_rare_meeting
  tag_scale = camera.scale() / camera.tag_unit()
  radius = lit_radius(tag_scale, is_spark) / tag_scale
  visible = camera.visible().grown(1.0)
  color = strand.paint().css()
  for id in strand.mornings {
    center = world.center_of(id)
    if not visible.has(center) { continue }

    // A few mornings together would be lost in a thick trail, without a glow on top of it.
    if is_rare_meeting {
      opacity = 0.55 / F64(strand.mornings.size).sqrt()
      faint(pen, opacity, () => disc(pen, center, radius + 3.5 / tag_scale, color))
    } else if is_spark {
      faint(pen, 0.08, () => disc(pen, center, radius * 3.0, color))
    }

    disc(pen, center, radius, color)
  }
}

// The glow round mornings together. It goes under all the lit dabs, so that it tints none.
pub fn paint_halo(pen: Pen, strand: Strand, camera: Camera) {
  pixel = camera.tag_unit() / camera.scale()
  visible = camera.visible().grown(8.0 * pixel + 1.0)
  centers = strand.mornings.map(id => world.center_of(id)).filter(center => visible.has(center))
  color = strand.color.css()
  for (reach, opacity) in [(5.5, 0.07), (2.0, 0.6)] {
    faint(pen, opacity, () => {
      for center in centers { disc(pen, center, lit_dab_radius + reach * pixel, color) }
    })
  }
}

// Close up, a morning together is hemmed with its trail's color.
pub fn paint_hem(pen: Pen, id: Size, color: Color) {
  ring(pen, world.center_of(id), 0.447, 0.046, color.css())
}

pub fn paint_tags(pen: Pen, all: [Tied], camera: Camera) {
  unit = camera.tag_unit() / camera.scale()
  for tied in all {
    string = "M0 0 L{tied.offset.x} {tied.offset.y}"
    placed(
      pen,
      world.center_of(tied.tag.id),
      unit,
      () => line(pen, string, 1.0, tied.tag.band.css()),
    )
  }

  for tied in all {
    placed(pen, world.center_of(tied.tag.id), unit, () => paint_tag(pen, tied))
  }
}

fn paint_tag(pen: Pen, tied: Tied) {
  box = tied.box(Point {})
  pen.begin_path()
  pen.round_rect(box.left, box.top, box.width(), box.height(), 7)
  pen.fill_style = tied.tag.color.css()
  pen.stroke_style = night
  pen.line_width = 2.0 * rim
  pen.stroke()
  pen.fill()
  if tied.tag.band != tied.tag.color {
    pen.begin_path()
    pen.round_rect(box.left, box.bottom - 16.0, box.width(), 16, 7)
    pen.fill_style = tied.tag.band.css()
    pen.fill()
  }

  for at, item in tied.tag.order {
    x = (F64(at) + 0.5 - F64(tied.tag.order.size) / 2.0) * item_width
    placed(pen, tied.offset + Point(x, -7.0), 0.3, () => crockery.paint_item(pen, item))
  }

  print(pen, tied.tag.text, tied.offset + Point(0.0, 17.0), 12.0, box.width() - 6.0, ink)
}

pub fn paint_marker(pen: Pen, id: Size, camera: Camera) {
  pixel = 1.0 / camera.scale()
  radius = max(0.49, 7.0 * pixel)
  ring(pen, world.center_of(id), radius, 5.0 * pixel, night)
  ring(pen, world.center_of(id), radius, max(2.2 * pixel, 0.04), "white")
}
