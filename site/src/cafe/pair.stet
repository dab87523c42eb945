// Two lives, side by side.
import ./ledger { Ledger, Seat }
import ./life { Life, life_of }
import ./menu { Order }
import ./together { Meeting, mornings_together }

// Two customers, in the order that they're named.
pub type Pair { pub readonly first: Size, pub readonly second: Size }
  claim @first != @second

// Whoever came first is named first. Nobody makes a pair with themselves.
pub fn Pair.of(ledger: Ledger, one: Size, another: Size) -> Pair? {
  if one == another { return none }
  if first_breakfast(ledger, one) < first_breakfast(ledger, another) {
    Pair { first: one, second: another }
  } else {
    Pair { first: another, second: one }
  }
}

pub fn first_breakfast(ledger: Ledger, customer: Size) -> Size {
  ledger.breakfasts.find_where(it => it.customer == customer) else panic("every customer came")
}

// A pair lasts for as long as the pick is one of theirs.
pub fn Pair.survives(self, ledger: Ledger, picked: Size?) -> Bool {
  customer = ledger.breakfasts[picked else return false].customer
  customer == @first or customer == @second
}

pub fn Pair.other_than(self, customer: Size) -> Size {
  if customer == @first { @second } else { @first }
}

// In each meeting, `own` is the first-named person's breakfast.
pub data TwoLives { first: Life, second: Life, meetings: List<Meeting> }

pub fn Pair.lives(self, ledger: Ledger) -> TwoLives {
  TwoLives {
    first: life_of(ledger, @first),
    second: life_of(ledger, @second),
    meetings: mornings_together(ledger, @first, @second),
  }
}

// What one person had, and where.
pub data Serving { order: Order, seat: Seat }

fn serving_of(ledger: Ledger, id: Size) -> Serving {
  Serving { order: ledger.breakfasts[id].order, seat: ledger.breakfasts[id].seat }
}

// A "Together" row.
pub data Combination { own: Serving, other: Serving, meetings: List<Meeting> }
  where meetings.size > 0

pub fn combinations(ledger: Ledger, meetings: [Meeting]) -> List<Combination> {
  var rows = List<Combination>()
  for meeting in meetings {
    (own, other) = (serving_of(ledger, meeting.own), serving_of(ledger, meeting.other))
    if rows.any(row => row.own == own and row.other == other) { continue }
    alike = meetings.filter(it => {
      serving_of(ledger, it.own) == own and serving_of(ledger, it.other) == other
    })

    rows.push(Combination { own, other, meetings: alike })
  }

  rows
}
