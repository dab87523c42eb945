// Finding room for the tags, clear of each other and of the trail.
import math { tau }
import ./mosaic { Mosaic }
import ./point { Point, Rect }
import ./spotlight { Spotlight, Tag }

// Tags have a unit of their own, which is about a pixel, since they don't grow with the zoom.
pub const item_width = 29.0

const height = 50.0

// The part of the board that has no lettering, and the part of that which is her face.
const open_board = Rect { left: -380.0, top: -196.0, right: 380.0, bottom: 214.0 }
const face = Rect { left: -48.0, top: -78.0, right: 48.0, bottom: -30.0 }

// `offset` goes from the tag's dab to its middle.
pub data Tied { tag: Tag, offset: Point }

// The tag's outline, if its dab is at `anchor`.
pub fn Tied.box(self, anchor: Point) -> Rect {
  width = 12.0 + max(item_width * F64(@tag.order.size), 6.6 * F64(@tag.text.char_count()))
  center = anchor + @offset
  Rect {
    left: center.x - width / 2.0,
    top: center.y - height / 2.0,
    right: center.x + width / 2.0,
    bottom: center.y + height / 2.0,
  }
}

// `scale` is how many of a tag's units there are to one of the sign's, when all the sign shows.
// On a small screen there may be no room for some tags, and those are left off.
pub fn tie(spotlight: Spotlight, mosaic: Mosaic, scale: F64) -> List<Tied> {
  trail = spotlight.lit().map(id => mosaic.center(id) * scale)
  var taken: List<Rect> = [face.scaled(scale)], all = List<Tied>()
  for tag in spotlight.tags {
    anchor = mosaic.center(tag.id) * scale
    choices = offsets.map(offset => Tied { tag, offset })
    clear = choices.find_where(
      choice => is_clear(choice.box(anchor), open_board.scaled(scale), taken, trail)
    )
    tied = choices[clear else continue]
    taken.push(tied.box(anchor).grown(4.0))
    all.push(tied)
  }

  all
}

// These go round in widening circles, so the first that's clear is among the nearest.
const offsets: List<Point> = List.filled_by(16 * 16, step => {
  angle = tau * F64(step % 16) / 16.0
  Point(angle.cos(), angle.sin()) * (48.0 + 14.0 * F64(step / 16))
})

fn is_clear(box: Rect, room: Rect, taken: [Rect], trail: [Point]) -> Bool {
  margin = box.grown(12.0)
  room.has(Point(box.left, box.top))
    and room.has(Point(box.right, box.bottom))
    and not taken.any(other => other.overlaps(box))
    and not trail.any(dab => margin.has(dab))
}
