import ./calendar { on }
import ./ledger { Seat }
import ./made_up { daily, teas_on }
import ./menu { Item }

fn chapter(mornings: List<Size>) -> Row {
  Row { order: [:tea], settled_at: :one, is_collected: true, mornings }
}

test "dates are called yearly only if no year is missed" {
  ledger = teas_on(["2001-06-08", "2001-06-20", "2002-06-08", "2004-06-08"].map(date => on(date)))
  expect dates(ledger, [0]) == "8 Jun 2001"
  expect dates(ledger, [0, 1]) == "8 Jun 2001 to 20 Jun 2001"
  expect dates(ledger, [0, 2]) == "Every 8 June, 2001–2002"
  expect dates(ledger, [0, 2, 3]) == "Jun 2001 to Jun 2004"
}

test "a year away is an absence for a weekly customer, but not for a yearly one" {
  ledger = teas_on(["2001-06-08", "2002-06-01", "2002-06-08", "2003-06-08"].map(date => on(date)))
  expect absence(ledger, chapter([1, 2]), chapter([3])) == "Nothing for 12 months"
  expect absence(ledger, chapter([0, 2]), chapter([3])) is none
  expect absence(ledger, chapter([1]), chapter([2])) is none
}

// What a row says of some spells, each of so many days at one seat.
fn seats_told(spells: [(Size, Seat)]) -> Text {
  daily_seats = spells.flat_map(spell => List.filled(spell.0, spell.1))
  ledger = daily(daily_seats.map(seat => (Item.tea, seat, true)))
  seats(ledger, ledger.mornings_of(0))
}

test "seats are told by count, and in a tie by number, with the hatch last" {
  expect seats_told([(1, :hatch)]) == "1 morning at the hatch"
  expect seats_told([(1, :hatch), (1, :eight), (1, :two)])
    == "3 mornings: 1 at stool 2, 1 at stool 8 and 1 at the hatch"
  expect seats_told([(9, :one), (1200, :hatch), (1, :one)])
    == "1,210 mornings: 1,200 at the hatch and 10 at stool 1"
}
