// Finding each limb just as many places as it has breakfasts. A busy stool gets a plumper arm.
import ../cafe/ledger { Seat }
import ../noise { wobble }
import ./anatomy { Rib, rib_spacing }
import ./lattice { Cell }

// How far out from a spine to look, in half widths.
const widest = 1.2

// A place on a limb. `along` is its distance from the shoulder, `angle` is the way that the limb
// runs there, and `across` and `stride` are as for a Rib.
pub data Spot { cell: Cell, along: F64, across: F64, angle: F64, stride: F64 }

// `girth` is how many half widths the spots reach out from the spine. They run from shoulder to
// tip.
pub data Limb { girth: F64, spots: List<Spot> }

pub spec fn share_no_cell(spots: [Spot]) -> Bool { spots.all_distinct(spot => spot.cell) }

pub spec fn run_to_the_tip(spots: [Spot]) -> Bool { spots.sorted((a, b) => a.along < b.along) }

pub spec fn are_apart(limbs: [Limb]) -> Bool {
  every later in 0..limbs.size {
    every earlier in 0..later {
      every a in limbs[earlier].spots {
        every b in limbs[later].spots { a.cell != b.cell }
      }
    }
  }
}

data Bid { seat: Seat, spot: Spot }

spec fn are_filed_by_cell(bids: [Bid?]) -> Bool {
  bids.size == lattice.cell_count and every cell, offer in bids {
    if offer is some(bid) { bid.spot.cell == cell }
  }
}

spec fn were_won_by(bids: [Bid?], seat: Int, spots: [Spot]) -> Bool {
  every spot in spots {
    bids.get(spot.cell) is some(some(bid)) and Int(bid.seat) == seat
  }
}

// `counts` and the result both have an entry for each seat.
pub fn limbs(counts: [Size]) -> List<Limb> {
  proved require counts.size == Seat.all.size
  claim result.size == counts.size and are_apart(result)
  claim every seat, limb in result {
    limb.spots.size == counts[seat] and share_no_cell(limb.spots) and run_to_the_tip(limb.spots)
  }

  var bids = List<Bid?>.filled(lattice.cell_count, none)
  bid_for_cells(edit bids, :hatch)
  bare =
    won_by_seat(bids)[0].filter(spot => not anatomy.is_on_a_feature(lattice.center_of(spot.cell)))
  head = innermost(bare, counts[0])

  // The arms come out from under the head, and share the web between them.
  bids.fill(none)
  for seat in Seat.all[1..] { bid_for_cells(edit bids, seat) }

  for at, spot in head.spots {
    invariant every done in head.spots[..at] { bids[done.cell] is none }

    bids[spot.cell] = none
  }

  var all: List<Limb> = [head]
  for at, spots in won_by_seat(bids)[1..] {
    invariant all.size == at + 1 and are_apart(all)
    invariant every seat in 1..all.size { were_won_by(bids, seat, all[seat].spots) }

    // No arm can be given a cell of the head's, since the bids for those were struck out.
    invariant every spot in all[0].spots { bids[spot.cell] is none }

    all.push(innermost(spots, counts[at + 1]))
  }

  all
}

// A cell goes to the limb whose spine it's nearest, for that limb's width.
fn bid_for_cells(edit bids: [Bid?], seat: Seat) {
  proved require are_filed_by_cell(bids)
  claim are_filed_by_cell(bids)

  for at, rib in anatomy.ribs_of(seat) {
    steps = (widest * rib.half_width / 0.7).ceil().to_int_clamped(1, 1000)
    for step in -steps..=steps {
      cell = lattice.cell_at(rib.point(widest * F64(step) / F64(steps)))
      if bids[cell]?.seat == seat { continue }
      spot = spot_by(rib, F64(at) * rib_spacing, cell)
      if spot.across.abs() < (bids[cell]?.spot.across.abs() else (2.0 * widest)) {
        bids[cell] = Bid { seat, spot }
      }
    }
  }
}

fn spot_by(rib: Rib, distance: F64, cell: Cell) -> Spot {
  offset = lattice.center_of(cell) - rib.center
  Spot {
    cell,
    // Where a limb is wide, a month is less than one row. The wobble spreads it over the whole row.
    along: distance + offset.dot(rib.heading) + 0.5 * wobble(cell, 5),
    across: offset.dot(rib.heading.turned()) / rib.half_width,
    angle: rib.heading.angle(),
    stride: rib.stride,
  }
}

fn won_by_seat(bids: [Bid?]) -> List<List<Spot>> {
  proved require are_filed_by_cell(bids)
  claim result.size == Seat.all.size
  claim every seat, won in result { share_no_cell(won) and were_won_by(bids, seat, won) }

  var spots = List.filled(Seat.all.size, List<Spot>())
  for cell, offer in bids {
    invariant every won in spots {
      every spot in won { spot.cell < cell }
    }

    bid = offer else continue
    if anatomy.is_on_a_feature(lattice.center_of(bid.spot.cell)) { continue }
    spots[Int(bid.seat)].push(bid.spot)
  }

  spots
}

fn innermost(candidates: [Spot], count: Size) -> Limb {
  proved require share_no_cell(candidates)
  claim result.spots.size == count and share_no_cell(result.spots) and run_to_the_tip(result.spots)
  claim every spot in result.spots {
    any other in candidates { other.cell == spot.cell }
  }

  if candidates.size < count { panic("a limb hasn't room for its breakfasts") }
  var spots = candidates.sorted_by(spot => spot.across.abs())
  spots.truncate(count)
  girth = spots.last()?.across.abs() else 0.0
  spots.sort_by(spot => spot.along)
  Limb { girth, spots }
}
