// Two lives, side by side.
import ./ledger { Ledger, Seat }
import ./life { Life, life_of }
import ./menu { Order }
import ./together { Meeting, agree_with_slips, mornings_together }

// Two customers, in the order that they're named.
pub type Pair { pub readonly first: Size, pub readonly second: Size }
  claim @first != @second

pub type Side = first | second

// A life is shown by itself, or as one side of a pair.
pub type Role = alone | in_pair(Side)

// Whoever came first is named first. Nobody makes a pair with themselves.
pub fn Pair.of(ledger: Ledger, one: Size, another: Size) -> Pair? {
  claim (result is none) == (one == another)
  claim if result is some(both) {
    (both.first == one and both.second == another) or (both.first == another and both.second == one)
  }

  claim if result is some(both) {
    first_breakfast(ledger, both.first) < first_breakfast(ledger, both.second)
  }

  if one == another { return none }
  if first_breakfast(ledger, one) < first_breakfast(ledger, another) {
    Pair { first: one, second: another }
  } else {
    Pair { first: another, second: one }
  }
}

pub fn first_breakfast(ledger: Ledger, customer: Size) -> Size {
  claim ledger.breakfasts.get(result)?.customer == customer
  claim every id in 0..result { ledger.breakfasts[id].customer != customer }

  ledger.breakfasts.find_where(it => it.customer == customer) else panic("every customer came")
}

// A pair lasts for as long as the pick is one of theirs.
pub fn Pair.survives(self, ledger: Ledger, picked: Size?) -> Bool {
  customer = ledger.breakfasts[picked else return false].customer
  customer == @first or customer == @second
}

pub fn Pair.other_than(self, customer: Size) -> Size {
  if customer == @first { @second } else { @first }
}

// In each meeting, `own` is the first-named person's breakfast.
pub data TwoLives { first: Life, second: Life, meetings: List<Meeting> }

pub fn TwoLives.on(self, side: Side) -> read Life {
  if side == :first { @first } else { @second }
}

pub fn Pair.lives(self, ledger: Ledger) -> TwoLives {
  claim result.first.customer == @first and result.first.mornings == ledger.mornings_of(@first)
  claim result.second.customer == @second and result.second.mornings == ledger.mornings_of(@second)
  claim agree_with_slips(ledger, result.meetings, @first, @second)

  TwoLives {
    first: life_of(ledger, @first),
    second: life_of(ledger, @second),
    meetings: mornings_together(ledger, @first, @second),
  }
}

// What one person had, and where.
pub data Serving { order: Order, seat: Seat }

fn serving_of(ledger: Ledger, id: Size) -> Serving {
  Serving { order: ledger.breakfasts[id].order, seat: ledger.breakfasts[id].seat }
}

// A "Together" row.
pub data Combination { own: Serving, other: Serving, meetings: List<Meeting> }
  where meetings.size > 0

// Whether the row names the two orders and the two seats on that morning's slips.
spec fn describes(ledger: Ledger, row: Combination, meeting: Meeting) -> Bool {
  ledger.breakfasts.get(meeting.own) is some(own)
    and ledger.breakfasts.get(meeting.other) is some(other)
    and own.order == row.own.order
    and own.seat == row.own.seat
    and other.order == row.other.order
    and other.seat == row.other.seat
}

pub fn combinations(ledger: Ledger, meetings: [Meeting]) -> List<Combination> {
  require meetings.all(it => it.own < ledger.breakfasts.size and it.other < ledger.breakfasts.size)
  require every at in 1..meetings.size { meetings[at - 1].own <= meetings[at].own }

  // A row has all the mornings that it describes, and no others.
  claim every row in result {
    row.meetings == meetings.filter(it => describes(ledger, row, it))
  }

  // Each morning is in exactly one row.
  claim every meeting in meetings {
    any row in result { row.meetings.has(meeting) }
  }

  claim every later in 0..result.size {
    every earlier in 0..later {
      every meeting in result[earlier].meetings { not result[later].meetings.has(meeting) }
    }
  }

  // The rows are in order of first morning.
  claim every at in 1..result.size { result[at - 1].meetings[0].own <= result[at].meetings[0].own }

  var rows = List<Combination>()
  for at, meeting in meetings {
    invariant every row in rows {
      row.meetings == meetings[..at].filter(it => describes(ledger, row, it))
    }

    invariant every row in rows { at > 0 and row.meetings[0].own <= meetings[at - 1].own }
    invariant every done in meetings[..at] {
      any row in rows { describes(ledger, row, done) }
    }

    invariant every later in 0..rows.size {
      every earlier in 0..later {
        rows[earlier].own != rows[later].own or rows[earlier].other != rows[later].other
      }
    }

    (own, other) = (serving_of(ledger, meeting.own), serving_of(ledger, meeting.other))
    if rows.find_where(row => row.own == own and row.other == other) is some(found) {
      rows[found].meetings.push(meeting)
    } else {
      rows.push(Combination { own, other, meetings: [meeting] })
    }
  }

  rows
}
