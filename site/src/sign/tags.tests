import ../cafe/cast
import ../cafe/history
import ../cafe/life { life_of }
import ../cafe/menu { Order }
import ../cafe/pair { Pair }
import ../cafe/together
import ./laid_out { phone_scale, scales, whole_sign }

fn whose_order(tag: Tag) -> (Size, Order) { (tag.customer, tag.order) }

// The orders that have no tag, though there'd be room for one if no order had a second.
fn crowded_out(lights: Spotlight, dabs: Mosaic, scale: F64) -> List<Text> {
  var room = Room {
    bounds: open_board.scaled(scale),
    boxes: [face.scaled(scale)],
    marks: lights.lit().map(id => dabs.center(id) * scale),
  }

  var shown = Set<(Size, Order)>()
  for tied in tie(lights, dabs, scale) {
    if shown.has(whose_order(tied.tag)) { continue }
    shown.add(whose_order(tied.tag))
    anchor = dabs.center(tied.tag.id) * scale
    room.boxes.push(tied.box(anchor).grown(4.0))
    room.marks.extend(tied.string(anchor))
  }

  lights.tags
    .filter(tag => not shown.has(whose_order(tag)))
    .filter(
      tag => offsets.any(
        offset => room.fits(Tied { tag: copy tag, offset }, dabs.center(tag.id) * scale, scale)
      )
    )
    .map(tag => menu.describe(tag.order))
}

test "in no life, at any size, does one order's second tag take the room for another's first" {
  set_time_limit(120s)
  (cafe, dabs) = whole_sign()
  for customer, name in cafe.names {
    lights = spotlight.on_life(cafe, life_of(cafe.ledger, customer))
    for scale in scales {
      expect crowded_out(lights, dabs, scale).map(order => "{name}: {order}, at {scale}") == []
    }
  }

  for scale in scales {
    expect crowded_out(spotlight.on_uncollected(cafe), dabs, scale) == []
  }
}

// The words of each tag that covers a lit dab, or an earlier tag.
fn in_the_way(all: [Tied], lights: Spotlight, dabs: Mosaic, scale: F64) -> List<Text> {
  boxes = all.map(it => it.box(dabs.center(it.tag.id) * scale))
  marks = lights.lit().map(id => dabs.center(id) * scale)
  var found = List<Text>()
  for at, box in boxes {
    if boxes[..at].any(other => other.overlaps(box)) or marks.any(mark => box.has(mark)) {
      found.push(all[at].tag.text)
    }
  }

  found
}

test "everyone has a tag at every size, and none covers another, a lit dab, her face or the words" {
  set_time_limit(120s)
  (cafe, dabs) = whole_sign()
  for customer, name in cafe.names {
    lights = spotlight.on_life(cafe, life_of(cafe.ledger, customer))
    for scale in scales {
      all = tie(lights, dabs, scale)
      expect (name, scale, in_the_way(all, lights, dabs, scale)) == (name, scale, [])
      expect not all.is_empty() and Set.of(all.map(it => it.tag.id)).size == all.size
      for tied in all {
        box = tied.box(dabs.center(tied.tag.id) * scale)
        expect lights.tags.has(tied.tag) and not box.overlaps(face.scaled(scale))
        expect open_board.scaled(scale).has(Point(box.left, box.top))
        expect open_board.scaled(scale).has(Point(box.right, box.bottom))
      }
    }
  }
}

test "at every zoom, the tags that show are clear, and from afar that's all of them" {
  set_time_limit(120s)
  (cafe, dabs) = whole_sign()
  lives = List.filled_by(cafe.names.size, who => spotlight.on_life(cafe, life_of(cafe.ledger, who)))
  for lights in lives + [spotlight.on_uncollected(cafe)] {
    for scale in [phone_scale, 1.0] {
      all = tie(lights, dabs, scale)
      expect retie(all, lights, dabs, scale) == all
      for zoom in [1.5, 2.0, 3.0, 4.4] {
        shown = retie(all, lights, dabs, scale * zoom)
        expect in_the_way(shown, lights, dabs, scale * zoom) == []
      }
    }
  }
}

test "in no life, at any size, does zooming in take away an order's last tag" {
  set_time_limit(300s)
  (cafe, dabs) = whole_sign()
  lives = List.filled_by(cafe.names.size, who => spotlight.on_life(cafe, life_of(cafe.ledger, who)))
  var lost = List<Text>()
  for lights in lives + [spotlight.on_uncollected(cafe)] {
    for scale in scales {
      all = tie(lights, dabs, scale)
      for zoom in [1.1, 1.5, 2.0, 3.0, 4.4] {
        shown = retie(all, lights, dabs, scale * zoom).map(it => it.tag.order)
        for tied in all.filter(it => not shown.has(it.tag.order)) {
          lost.push("No. {tied.tag.id + 1} at {scale} times {zoom}")
        }
      }
    }
  }

  expect (lost.size, lost.first()) == (0, none)
}

test "on a phone, Marta's longest chapter goes first, and all five of her orders have a tag" {
  (cafe, dabs) = whole_sign()
  hers = tie(spotlight.on_life(cafe, life_of(cafe.ledger, 0)), dabs, phone_scale)
  expect hers[..5].map(it => it.tag.text)
    == ["2011–2019", "1997–2002", "2006–2011", "2002–2006", "2022"]
}

test "on a phone, Marta's two coffees keep a tag at twice the size" {
  (cafe, dabs) = whole_sign()
  hers = spotlight.on_life(cafe, life_of(cafe.ledger, 0))
  shown = retie(tie(hers, dabs, phone_scale), hers, dabs, 2.0 * phone_scale)
  expect shown.map(it => menu.describe(it.tag.order)).has("two coffees")
}

// Each of the cast with each of the others, and with all whom they're often in with.
fn pairs_of_the_cast(cafe: history.History) -> List<Pair> {
  var found = Set<Pair>()
  for one in 0..cast.size {
    companions = together.often_in_with(cafe.ledger, one).map(it => it.customer)
    for another in List.filled_by(cast.size, who => Size(who)) + companions {
      if Pair.of(cafe.ledger, one, another) is some(both) { found.add(both) }
    }
  }

  found.keys()
}

test "both of a pair have a tag if there's room, and their tags keep the rules of one life's" {
  set_time_limit(300s)
  (cafe, dabs) = whole_sign()
  var untagged = List<Text>()
  for both in pairs_of_the_cast(cafe) {
    lights = spotlight.on_pair(cafe, both.lives(cafe.ledger))
    for scale in scales {
      all = tie(lights, dabs, scale)
      for who in [both.first, both.second] {
        if not all.any(it => it.tag.customer == who) {
          untagged.push("{cafe.names[who]} at {scale}")
        }
      }

      expect (both, scale, crowded_out(lights, dabs, scale)) == (both, scale, [])
      for zoom in [1.0, 2.0, 4.4] {
        expect in_the_way(retie(all, lights, dabs, scale * zoom), lights, dabs, scale * zoom) == []
      }
    }
  }

  // On the smallest phone, Marta's first tag takes the only room that's near him.
  expect untagged == ["Samuel Okafor at 0.45"]
}

test "Marta and Tomas each have a tag for one coffee, on a phone or a desk" {
  (cafe, dabs) = whole_sign()
  both = Pair.of(cafe.ledger, 0, 8) else panic("they differ")
  all = tie(spotlight.on_pair(cafe, both.lives(cafe.ledger)), dabs, each(phone_scale, 1.0))
  owners = all.filter(it => it.tag.order == [:coffee]).map(it => cafe.names[it.tag.customer])
  expect owners.has("Marta Quill") and owners.has("Tomas Reyes")
}

test "no tag of the cast's covers another, or a lit dab, on a phone or a desk" {
  set_time_limit(120s)
  (cafe, dabs) = whole_sign()
  lives =
    List.filled_by(cast.size, customer => spotlight.on_life(cafe, life_of(cafe.ledger, customer)))
  for lights in lives + [spotlight.on_uncollected(cafe)] {
    for scale in [0.65, 1.2] {
      boxes = tie(lights, dabs, scale).map(it => it.box(dabs.center(it.tag.id) * scale))
      expect boxes.size == lights.tags.size or (scale < 1.0 and boxes.size >= 4)
      for at, box in boxes {
        expect not boxes[..at].any(other => other.overlaps(box))
        expect not lights.lit().any(id => box.has(dabs.center(id) * scale))
      }
    }
  }
}
