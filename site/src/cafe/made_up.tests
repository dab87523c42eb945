// Small ledgers for tests.
import ./calendar { Day, Minute }
import ./ledger { Breakfast, Ledger, Seat }
import ./menu { Item }

// A test gives only what matters to it.
pub fn served(
  day: Day,
  customer: Size = 0,
  minute: Minute = 420,
  seat: Seat = :one,
  item: Item = :tea,
  is_collected: Bool = true,
) -> Breakfast {
  Breakfast { customer, day, minute, seat, order: [item], is_collected }
}

pub fn ledger_of(breakfasts: [Breakfast]) -> Ledger {
  var ledger = Ledger()
  for breakfast in breakfasts {
    if not ledger.record(breakfast) { panic("the ledger refused a made-up breakfast") }
  }

  ledger
}

// One customer's teas on these days.
pub fn teas_on(days: [Day]) -> Ledger { ledger_of(days.map(day => served(day))) }

// One customer's breakfasts on consecutive days. Each has whether it was collected.
pub fn daily(mornings: [(Item, Seat, Bool)]) -> Ledger {
  ledger_of(List.filled_by(mornings.size, day => {
    (item, seat, is_collected) = mornings[day]
    served(day, seat: seat, item: item, is_collected: is_collected)
  }))
}
