// Counting mornings by where they were served.
import ./ledger { Ledger, Seat }

pub data SeatCount { seat: Seat, count: Size }

// How many of these mornings were at each seat.
pub fn seat_counts(ledger: Ledger, mornings: [Size]) -> List<SeatCount> {
  require mornings.all(id => id < ledger.breakfasts.size)

  // Every count agrees with the slips, and no morning's seat is left out.
  claim every it in result {
    it.count == mornings.count(id => ledger.breakfasts[id].seat == it.seat)
  }

  claim every id in mornings {
    any it in result { it.seat == ledger.breakfasts[id].seat }
  }

  claim result.sum(it => it.count) == mornings.size

  // Nobody is put at a seat where they never were.
  claim every it in result {
    any id in mornings { ledger.breakfasts[id].seat == it.seat }
  }

  claim every later in 0..result.size {
    every earlier in 0..later { is_told_before(result[earlier], result[later]) }
  }

  var counts = List<SeatCount>()
  for at, seat in Seat.all {
    invariant counts.sum(it => it.count)
      == mornings.count(id => Int(ledger.breakfasts[id].seat) < at)
    invariant every id in mornings {
      Int(ledger.breakfasts[id].seat) >= at
        or any it in counts { it.seat == ledger.breakfasts[id].seat }
    }

    invariant every later in 0..counts.size {
      Int(counts[later].seat) < at
        and every earlier in 0..later { counts[earlier].seat != counts[later].seat }
    }

    count = mornings.count(id => ledger.breakfasts[id].seat == seat)
    if count > 0 { counts.push(SeatCount { seat, count }) }
  }

  counts.sorted_by(it => (-it.count, it.seat == :hatch, Int(it.seat)))
}

// The seat with most mornings comes first. In a tie it's the lower stool, and the hatch is last.
spec fn is_told_before(a: SeatCount, b: SeatCount) -> Bool {
  if a.count != b.count { return a.count > b.count }
  a.seat != :hatch and (b.seat == :hatch or Int(a.seat) < Int(b.seat))
}
