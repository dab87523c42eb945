import ./ledger { Seat }
import ./made_up { daily }
import ./menu { Item }

test "two forgotten orders aren't a stretch, and a fortnight's gap parts two" {
  days = List.filled_by(50, day => (Item.toast, Seat.one, day is not 0..=1 | 20..=22 | 37..=40))
  expect stretches(daily(days)).map(it => it.mornings) == [[20, 21, 22], [37, 38, 39, 40]]
}
