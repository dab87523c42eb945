import codec
import sha256 { Sha256 }
import ../cafe/calendar
import ../cafe/ledger { Seat }
import ./anatomy
import ./laid_out { whole_sign }

test "pointing at a dab finds its breakfast, and no other is close enough to cover its plate" {
  set_time_limit(120s)
  (_, mosaic) = whole_sign()
  expect mosaic.spots.size == 100_000
  for id in 0..100_000 {
    expect mosaic.nearest(mosaic.center(id) + Point(0.3, -0.3), 1.0, _ => true) == id
    expect mosaic.nearest(mosaic.center(id), 0.93, other => other != id) is none

    // Her face and the ribbon are painted over the dabs, so none may be under them.
    expect not anatomy.is_on_a_feature(mosaic.center(id)) and mosaic.center(id).y < 213.0
  }
}

fn is_on_rib(point: Point, rib: anatomy.Rib) -> Bool {
  offset = point - rib.center
  offset.dot(rib.heading).abs() < 1.0 and offset.length() < 1.2 * rib.half_width + 1.0
}

// This measures from where the dabs ended up, and doesn't trust what the survey said of them.
test "each dab is on its own seat's limb, and no later month is nearer the shoulder" {
  set_time_limit(120s)
  (cafe, mosaic) = whole_sign()
  breakfasts = cafe.ledger.breakfasts
  for seat in Seat.all {
    ribs = anatomy.ribs_of(seat)
    var month = 0, furthest = 0.0, furthest_before = 0.0
    for id in 0..100_000 {
      if breakfasts[id].seat != seat { continue }
      center = mosaic.center(id)
      distances = ribs.map(rib => (rib.center - center).length())
      closest = distances.find(distances.min() else 0.0) else panic("it has ribs")
      expect distances[closest] < 1.2 * ribs[closest].half_width + 1.0 or seat == :hatch
      expect distances[closest] < 90.0

      // Her crown narrows too fast for the nearest rib to give its width, so this covers her head.
      expect ribs.any(rib => is_on_rib(center, rib))

      if calendar.month_number(breakfasts[id].day) > month { furthest_before = furthest }
      month = calendar.month_number(breakfasts[id].day)
      along = F64(closest) * anatomy.rib_spacing
      furthest = max(furthest, along)

      // The proof of the months' order goes by the survey's distances, so those have to be true.
      expect (mosaic.spots[id].along - along).abs() < 1.5

      // The edge of a month is ragged by up to two dabs.
      expect along >= furthest_before - 2.0
    }
  }
}

test "two spots in one cell make no mosaic" {
  spot = Spot { cell: 5, along: 0.0, across: 0.0, angle: 0.0, stride: 0.0 }
  expect Mosaic.of([spot, spot]) is none
  expect Mosaic.of([spot, Spot { ..spot, cell: 6 }])?.occupant(6) == 1
}

test "a café with no breakfasts, or with an idle stool, can be laid out" {
  set_time_limit(120s)
  expect lay_out([]).mosaic.spots.is_empty()
  only = Breakfast { customer: 0, day: 0, minute: 420, seat: :three, order: [:tea] }
  mosaic = lay_out([only]).mosaic
  expect mosaic.within(lattice.bounds) == [0]
}

test "within a month at one seat, earlier breakfasts are further to the left" {
  (cafe, mosaic) = whole_sign()
  breakfasts = cafe.ledger.breakfasts
  ids = List.filled_by(100_000, id => id).filter(id => {
    breakfasts[id].seat == :seven and calendar.month_number(breakfasts[id].day) == 150
  })

  minutes = ids.sorted_by(id => mosaic.spots[id].across).map(id => breakfasts[id].minute)
  expect minutes.size > 10 and minutes == minutes.sorted()
}

// People have links to these, so a new digest means that their links have broken.
test "every breakfast keeps its number, customer, date, time, order, seat and place" {
  set_time_limit(120s)
  (cafe, mosaic) = whole_sign()
  var all = Sha256()
  for id, it in cafe.ledger.breakfasts {
    order = it.order.map(item => item.name).join("+")
    all.add("{cafe.names[it.customer]} {it.day} {it.minute} {order} {it.is_collected} ")
    all.add("{it.seat.name} {mosaic.spots[id].cell}\n")
  }

  expect codec.hex(all.digest()[..8]) == "b43c598d173a859f"
}

test "the breakfast in the middle is the nearest of all, so long as some of its mat is in view" {
  set_time_limit(120s)
  (_, dabs) = whole_sign()
  all = List.filled_by(dabs.spots.size, id => Size(id))
  var outcomes = Set<Text>()

  // This slides a tall view off the side of her head.
  for step in 0..60 {
    middle = Point(80.0 + F64(step) / 5.0, -110.0)
    view = Rect { left: middle.x - 2.0, top: -122.0, right: middle.x + 2.0, bottom: -98.0 }
    id = all.min_by(it => (dabs.center(it) - middle).length()) else panic("there are dabs")
    beyond = view.left - dabs.center(id).x
    outcomes.add(
      if beyond <= 0.0 { "inside" } else if beyond < 0.465 { "partly" } else { "outside" }
    )
    expect dabs.in_the_middle_of(view) == if beyond < 0.465 { some(id) } else { none }
  }

  expect outcomes.size == 3
}
