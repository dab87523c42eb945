// Finding room for the tags, clear of each other and of the trail.
import math { tau }
import ./arch
import ./mosaic { Mosaic }
import ./point { Point, Rect }
import ./spotlight { Spotlight, Tag }

// Tags have a unit of their own, which is about a pixel, since they don't grow with the zoom.
pub const item_width = 29.0

// A tag's dark edge reaches this far outside its box.
pub const rim = 1.5

const height = 50.0

// The part of the board between the headline and the ribbon, and the part of that which is her
// face.
const open_board = Rect { left: -380.0, top: -196.0, right: 380.0, bottom: 214.0 }
const face = Rect { left: -48.0, top: -78.0, right: 48.0, bottom: -30.0 }

// The headline is an arch, so its ends hang down into the open board. This is how far a tag's box
// has to drop, for its rim to clear the feet of the tallest letters that can be written there.
fn drop_from_headline(box: Rect, scale: F64) -> F64 {
  (reach, radius, foot) = (arch.ink_reach * scale, arch.radius * scale, arch.ink_foot * scale)
  edge = box.grown(rim)
  if edge.left > reach or edge.right < -reach { return 0.0 }
  outermost = min(max(-edge.left, edge.right), reach)
  max(foot + outermost * outermost / (2.0 * radius) - edge.top, 0.0).ceil()
}

// `offset` goes from the tag's dab to its middle.
pub data Tied { tag: Tag, offset: Point }

// The tag's outline, if its dab is at `anchor`.
pub fn Tied.box(self, anchor: Point) -> Rect {
  width = 12.0 + max(item_width * F64(@tag.order.size), 6.6 * F64(@tag.text.char_count()))
  center = anchor + @offset
  Rect {
    left: center.x - width / 2.0,
    top: center.y - height / 2.0,
    right: center.x + width / 2.0,
    bottom: center.y + height / 2.0,
  }
}

// Where a tag's dab is, in a tag's units.
fn anchor_of(tag: Tag, mosaic: Mosaic, scale: F64) -> Point { mosaic.center(tag.id) * scale }

fn Tied.box_on(self, mosaic: Mosaic, scale: F64) -> Rect { @box(anchor_of(@tag, mosaic, scale)) }

// In the sign's units.
pub const lit_dab_radius = 0.47

// How large a lit dab is painted, in a tag's units. From afar it's enlarged, and a spark more so.
pub fn lit_radius(scale: F64, is_spark: Bool) -> F64 {
  max(lit_dab_radius * scale, if is_spark { 1.4 } else { 0.85 })
}

// Any nearer to a tag's box than this, and some of a lit dab could be under the rim.
fn clearance(scale: F64) -> F64 { rim + lit_radius(scale, is_spark: true) }

// The claims find a tag's dab for themselves, so that they don't share a slip in `box_on`.
spec fn Tied.outline(self, mosaic: Mosaic, scale: F64) -> Rect {
  @box(mosaic.center(@tag.id) * scale)
}

// These two are written out afresh, so that the claims don't share a slip in Rect's own tests.
spec fn covers(box: Rect, point: Point) -> Bool {
  box.left <= point.x <= box.right and box.top <= point.y <= box.bottom
}

spec fn cross(a: Rect, b: Rect) -> Bool {
  a.left < b.right and b.left < a.right and a.top < b.bottom and b.top < a.bottom
}

spec fn hides_a_dab(tied: Tied, lit: [Size], mosaic: Mosaic, scale: F64) -> Bool {
  any id in lit {
    covers(tied.outline(mosaic, scale).grown(clearance(scale)), mosaic.center(id) * scale)
  }
}

spec fn rims_cross(a: Tied, b: Tied, mosaic: Mosaic, scale: F64) -> Bool {
  cross(a.outline(mosaic, scale).grown(2.0 * rim), b.outline(mosaic, scale))
}

// No tag or its rim covers any part of a lit dab, or of another tag.
spec fn are_clear(all: [Tied], lit: [Size], mosaic: Mosaic, scale: F64) -> Bool {
  every at, tied in all {
    not hides_a_dab(tied, lit, mosaic, scale)
      and every earlier in 0..at { not rims_cross(all[earlier], tied, mosaic, scale) }
  }
}

// `scale` is how many of a tag's units there are to one of the sign's.
// If there isn't room for every tag, each person gets their chance of one, and then each of their
// orders, before any order gets a second. Those that stand for most mornings go first.
pub fn tie(spotlight: Spotlight, mosaic: Mosaic, scale: F64) -> List<Tied> {
  claim are_clear(result, spotlight.lit(), mosaic, scale)

  lit = spotlight.lit()
  bare = Room(lit, mosaic, scale)
  var room = copy bare
  if room.add_all(spotlight.tags, mosaic, scale, proof_only(lit)) { return room.tied }

  room = bare
  var waiting = spotlight.tags.sorted_by(it => -it.morning_count)
  for round in Round.all {
    waiting = room.offer(waiting, round, mosaic, scale, proof_only(lit))
  }

  room.tied
}

type Round = one_for_each_person | one_for_each_order | the_rest

// Whether a tag has to wait for a later round, because of one that's been tied.
fn Round.holds_back(self, tag: Tag, tied: Tag) -> Bool {
  match self {
    :one_for_each_person => tag.customer == tied.customer
    :one_for_each_order => tag.customer == tied.customer and tag.order == tied.order
    :the_rest => false
  }
}

// Zooming spreads the dabs out, while a tag keeps its size and its string. So this takes `all` as
// they were tied for the whole sign, and moves those that would be in the way at `scale`. The rest
// hold still, unless that leaves one with no room.
pub fn retie(all: [Tied], spotlight: Spotlight, mosaic: Mosaic, scale: F64) -> List<Tied> {
  claim are_clear(result, spotlight.lit(), mosaic, scale)

  lit = spotlight.lit()
  staying = still_clear(all, lit, mosaic, scale)
  var room = Room(lit, mosaic, scale, tied: staying)
  for tied in all.filter(it => not staying.has(it)) {
    if not room.add(tied.tag, mosaic, scale, proof_only(lit)) {
      return tie(spotlight, mosaic, scale)
    }
  }

  room.tied
}

fn still_clear(all: [Tied], lit: [Size], mosaic: Mosaic, scale: F64) -> List<Tied> {
  claim are_clear(result, lit, mosaic, scale)
  claim every kept in result {
    any tied in all { identical(kept, tied) }
  }

  // None has to move without need.
  claim every tied in all {
    hides_a_dab(tied, lit, mosaic, scale) or any kept in result {
      identical(kept, tied) or rims_cross(kept, tied, mosaic, scale)
    }
  }

  marks = lit.map(id => mosaic.center(id) * scale)
  var shown = List<Tied>()
  for at, tied in all {
    invariant every done in all[..at] {
      hides_a_dab(done, lit, mosaic, scale) or any kept in shown {
        identical(kept, done) or rims_cross(kept, done, mosaic, scale)
      }
    }

    box = tied.box_on(mosaic, scale)
    reach = box.grown(clearance(scale))
    is_on_a_tag = shown.any(other => other.box_on(mosaic, scale).grown(2.0 * rim).overlaps(box))
    if not is_on_a_tag and not marks.any(mark => reach.has(mark)) { shown.push(tied) }
  }

  shown
}

// These go round in widening circles, so the first that's clear is among the nearest.
const offsets: List<Point> = List.filled_by(16 * 16, step => {
  angle = tau * F64(step % 16) / 16.0
  Point(angle.cos(), angle.sin()) * (48.0 + 14.0 * F64(step / 16))
})

// No tag may cover one of the boxes or marks. A string may only cross a box that it starts in, as
// it does from a dab between her eyes.
data Room { bounds: Rect, boxes: List<Rect>, marks: List<Point>, tied: List<Tied> = [] }

// Its tags are clear so far, and it has a mark for each lit dab and a box around each tag.
spec fn Room.guards(self, lit: [Size], mosaic: Mosaic, scale: F64) -> Bool {
  are_clear(@tied, lit, mosaic, scale)
    and @marks.size >= lit.size
    and every at, id in lit { identical(@marks[at], mosaic.center(id) * scale) }
    and @boxes.size == @tied.size + 1
    and every at, tied in @tied {
      identical(@boxes[at + 1], tied.outline(mosaic, scale).grown(4.0))
    }
}

fn Room.new(lit: [Size], mosaic: Mosaic, scale: F64, tied: [Tied] = []) -> Room {
  proved require are_clear(tied, lit, mosaic, scale)
  claim result.guards(lit, mosaic, scale)

  boxes = tied.map(it => it.box_on(mosaic, scale).grown(4.0))
  knots = tied.flat_map(it => it.string(anchor_of(it.tag, mosaic, scale)))
  Room {
    bounds: open_board.scaled(scale),
    boxes: [face.scaled(scale)] + boxes,
    marks: lit.map(id => mosaic.center(id) * scale) + knots,
    tied,
  }
}

// Stops at the first tag that there's no room for, and returns false.
fn Room.add_all(
  edit self,
  tags: [Tag],
  mosaic: Mosaic,
  scale: F64,
  lit: ProofOnly<List<Size>>,
) -> Bool {
  proved require @guards(lit, mosaic, scale)
  claim @guards(lit, mosaic, scale)

  for tag in tags {
    if not @add(tag, mosaic, scale, lit) { return false }
  }

  true
}

// Returns the tags that this round holds back. The others have their one chance of a place.
fn Room.offer(
  edit self,
  tags: [Tag],
  round: Round,
  mosaic: Mosaic,
  scale: F64,
  lit: ProofOnly<List<Size>>,
) -> List<Tag> {
  proved require @guards(lit, mosaic, scale)
  claim @guards(lit, mosaic, scale)

  var waiting = List<Tag>()
  for tag in tags {
    if @tied.any(other => round.holds_back(tag, other.tag)) {
      waiting.push(tag)
    } else {
      _ = @add(tag, mosaic, scale, lit)
    }
  }

  waiting
}

// Returns false if there's no room for the tag.
fn Room.add(edit self, tag: Tag, mosaic: Mosaic, scale: F64, lit: ProofOnly<List<Size>>) -> Bool {
  proved require @guards(lit, mosaic, scale)
  claim @guards(lit, mosaic, scale)

  anchor = anchor_of(tag, mosaic, scale)

  // Close up on a large screen, a string has to be longer to reach past her face.
  lengthening = max(1.0, scale / 5.0)

  // On a small phone there's too little room to give up a place that's only just on the headline.
  over_dab = Tied { tag: copy tag, offset: Point {} }.box(anchor)
  places = offsets
    .map(it => it * lengthening)
    .map(it => it + Point(0.0, drop_from_headline(over_dab.moved(it), scale)))
  offset = places.first_where(it => @fits(Tied { tag: copy tag, offset: it }, anchor, scale))
    else return false
  tied = Tied { tag, offset }
  prove not hides_a_dab(tied, lit, mosaic, scale)
  prove every other in @tied { not rims_cross(other, tied, mosaic, scale) } by {
    a_margin_only_adds(other.outline(mosaic, scale), tied.box(anchor))
  }

  @boxes.push(tied.box(anchor).grown(4.0))
  @marks.extend(tied.string(anchor))
  @tied.push(tied)
  true
}

proof fn a_margin_only_adds(a: Rect, b: Rect) {
  claim if cross(a.grown(2.0 * rim), b) { cross(a.grown(4.0), b) }
}

fn Room.fits(self, tied: Tied, anchor: Point, scale: F64) -> Bool {
  claim if result {
    every mark in @marks { not covers(tied.box(anchor).grown(clearance(scale)), mark) }
  }

  claim if result {
    every other in @boxes { not cross(other, tied.box(anchor)) }
  }

  box = tied.box(anchor)
  if not @bounds.has(Point(box.left, box.top)) { return false }
  if not @bounds.has(Point(box.right, box.bottom)) { return false }
  (margin, string) = (box.grown(max(12.0, clearance(scale))), tied.string(anchor))
  is_blocked = @boxes.any(other => {
    other.overlaps(box) or (not other.has(anchor) and string.any(knot => other.has(knot)))
  })

  if is_blocked or @marks.any(mark => margin.has(mark)) { return false }
  prove every mark in @marks { not covers(box.grown(clearance(scale)), mark) }
  drop_from_headline(box, scale) == 0.0
}

// Some points along the string from the dab to its tag.
fn Tied.string(self, anchor: Point) -> List<Point> {
  List.filled_by(8, knot => anchor + @offset * (F64(knot + 3) / 10.0))
}
