// Dealing each limb's places out to the breakfasts of its seat.
import ../cafe/calendar
import ../cafe/ledger { Breakfast, Seat }
import ./survey { Limb, Spot, run_to_the_tip, share_no_cell }

pub spec fn are_by_date(breakfasts: [Breakfast]) -> Bool {
  breakfasts.sorted((a, b) => a.day < b.day)
}

spec fn is_among(spot: Spot, spots: [Spot]) -> Bool {
  any other in spots { identical(other, spot) }
}

spec fn is_in_an_earlier_month(a: Breakfast, b: Breakfast) -> Bool {
  calendar.month_number(a.day) < calendar.month_number(b.day)
}

// Each breakfast has one of the places that the survey found on its own seat's limb.
pub spec fn are_on_own_limbs(breakfasts: [Breakfast], spots: [Spot], limbs: [Limb]) -> Bool {
  spots.size == breakfasts.size
    and limbs.size == Seat.all.size
    and every id, breakfast in breakfasts { is_among(spots[id], limbs[Int(breakfast.seat)].spots) }
}

// A later month is never nearer the shoulder, and in one month, a later hour is never further left.
spec fn are_in_order(a: Breakfast, a_spot: Spot, b: Breakfast, b_spot: Spot) -> Bool {
  if is_in_an_earlier_month(a, b) { return not (b_spot.along < a_spot.along) }
  is_in_an_earlier_month(b, a) or not (a.minute < b.minute and b_spot.across < a_spot.across)
}

pub spec fn follow_the_calendar(breakfasts: [Breakfast], spots: [Spot]) -> Bool {
  spots.size == breakfasts.size and every i, a in breakfasts {
    every j, b in breakfasts { a.seat != b.seat or are_in_order(a, spots[i], b, spots[j]) }
  }
}

spec fn are_rising_ids(breakfasts: [Breakfast], ids: [Size]) -> Bool {
  every at, id in ids {
    id < breakfasts.size and every earlier in 0..at { ids[earlier] < id }
  }
}

pub spec fn are_grouped(breakfasts: [Breakfast], ids_by_seat: [List<Size>]) -> Bool {
  ids_by_seat.size == Seat.all.size
    and every id, breakfast in breakfasts { ids_by_seat[Int(breakfast.seat)].has(id) }
    and every seat, ids in ids_by_seat {
      are_rising_ids(breakfasts, ids) and every id in ids { Int(breakfasts[id].seat) == seat }
    }
}

pub fn group_by_seat(breakfasts: [Breakfast]) -> List<List<Size>> {
  claim are_grouped(breakfasts, result)

  var ids_by_seat = List.filled(Seat.all.size, List<Size>())
  for id, breakfast in breakfasts { ids_by_seat[Int(breakfast.seat)].push(id) }

  ids_by_seat
}

// Returns the spot of each breakfast.
pub fn arrange(breakfasts: [Breakfast], ids_by_seat: [List<Size>], limbs: [Limb]) -> List<Spot> {
  proved require are_by_date(breakfasts) and are_grouped(breakfasts, ids_by_seat)
  proved require limbs.size == ids_by_seat.size and survey.are_apart(limbs)
  proved require every seat, limb in limbs {
    limb.spots.size == ids_by_seat[seat].size
      and share_no_cell(limb.spots)
      and run_to_the_tip(limb.spots)
  }

  claim never panics
  claim terminates
  claim are_on_own_limbs(breakfasts, result, limbs) and share_no_cell(result)
  claim follow_the_calendar(breakfasts, result)

  var dealt = List<Spot?>.filled(breakfasts.size, none)
  for seat, limb in limbs {
    invariant every done in 0..seat {
      is_dealt(dealt, breakfasts, ids_by_seat[done], limbs[done].spots)
    }

    deal(edit dealt, breakfasts, ids_by_seat[seat], limb.spots)
  }

  prove every id, breakfast in breakfasts {
    dealt[id] is some(spot) and is_among(spot, limbs[Int(breakfast.seat)].spots)
  }

  dealt.map(spot => spot else panic("every breakfast is dealt a spot"))
}

// These breakfasts each have a different one of these spots, in order of months.
spec fn is_dealt(dealt: [Spot?], breakfasts: [Breakfast], ids: [Size], spots: [Spot]) -> Bool {
  dealt.size == breakfasts.size
    and every id in ids {
      id < dealt.size and dealt[id] is some(spot) and is_among(spot, spots)
    }
    and every a in ids {
      every b in ids {
        if dealt[a] is some(first) and dealt[b] is some(second) {
          (a == b or first.cell != second.cell)
            and are_in_order(breakfasts[a], first, breakfasts[b], second)
        }
      }
    }
}

spec fn is_between_months(breakfasts: [Breakfast], ids: [Size], cut: Int) -> Bool {
  0 <= cut <= ids.size and are_rising_ids(breakfasts, ids) and every i in 0..cut {
    every j in cut..ids.size {
      is_in_an_earlier_month(breakfasts[ids[i]], breakfasts[ids[j]])
    }
  }
}

// The months follow one another along a limb.
fn deal(edit dealt: [Spot?], breakfasts: [Breakfast], ids: [Size], spots: [Spot]) {
  proved require dealt.size == breakfasts.size and are_by_date(breakfasts)
  proved require are_rising_ids(breakfasts, ids)
  proved require spots.size == ids.size and share_no_cell(spots) and run_to_the_tip(spots)
  claim never panics
  claim terminates
  claim is_dealt(dealt, breakfasts, ids, spots)
  claim every id in 0..dealt.size { ids.has(id) or identical(dealt[id], (old dealt)[id]) }

  var start = 0
  while start < ids.size {
    invariant 0 <= start <= ids.size and is_dealt(dealt, breakfasts, ids[..start], spots[..start])
    invariant is_between_months(breakfasts, ids, start)
    invariant every id in 0..dealt.size { ids.has(id) or identical(dealt[id], (old dealt)[id]) }

    month = calendar.month_number(breakfasts[ids[start]].day)
    prove every i in 0..ids.size {
      every j in 0..i {
        not is_in_an_earlier_month(breakfasts[ids[i]], breakfasts[ids[j]])
      }
    } by {
      calendar.months_never_go_back(breakfasts[ids[j]].day, breakfasts[ids[i]].day)
    }

    end = start
      + ids[start..].partition_point(id => calendar.month_number(breakfasts[id].day) == month)
    prove end > start
    prove every id in ids[start..end] { calendar.month_number(breakfasts[id].day) == month }
    spec before = dealt
    deal_month(edit dealt, breakfasts, ids[start..end], spots[start..end])
    prove every id in ids[..start] { identical(dealt[id], before[id]) }
    prove is_dealt(dealt, breakfasts, ids[..start], spots[..start])
    proof join_deals(dealt, breakfasts, ids, spots, start, end)
    start = end
  }
}

proof fn join_deals(
  dealt: [Spot?],
  breakfasts: [Breakfast],
  ids: [Size],
  spots: [Spot],
  start: Int,
  end: Int,
) {
  require 0 <= start <= end <= ids.size
    and spots.size == ids.size
    and are_rising_ids(breakfasts, ids)
  require share_no_cell(spots) and run_to_the_tip(spots)
  require is_between_months(breakfasts, ids, start)
  require is_dealt(dealt, breakfasts, ids[..start], spots[..start])
  require is_dealt(dealt, breakfasts, ids[start..end], spots[start..end])
  claim is_dealt(dealt, breakfasts, ids[..end], spots[..end])
}

// The hours run across a limb, so someone who always comes at the same time leaves a thin line.
fn deal_month(edit dealt: [Spot?], breakfasts: [Breakfast], ids: [Size], spots: [Spot]) {
  proved require dealt.size == breakfasts.size and are_rising_ids(breakfasts, ids)
  proved require spots.size == ids.size and share_no_cell(spots)
  proved require every a in ids {
    every b in ids { not is_in_an_earlier_month(breakfasts[a], breakfasts[b]) }
  }

  claim never panics
  claim terminates
  claim is_dealt(dealt, breakfasts, ids, spots)
  claim every id in 0..dealt.size { ids.has(id) or identical(dealt[id], (old dealt)[id]) }

  band = spots.sorted_by(spot => spot.across)
  queue = ids.sorted_by(id => breakfasts[id].minute)
  prove share_no_cell(band) and queue.all_distinct(id => id)
  prove every spot in band { is_among(spot, spots) }
  for at, id in queue {
    invariant every done in 0..at { identical(dealt[queue[done]], some(band[done])) }

    dealt[id] = band[at]
  }
}
