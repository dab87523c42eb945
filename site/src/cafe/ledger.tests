fn coffee(customer: Size, seat: Seat, minute: Minute, day: Day = 0) -> Breakfast {
  Breakfast { customer, day, minute, seat, order: [:coffee] }
}

test "someone can't take a second stool until they've left the first" {
  var ledger = Ledger()
  expect ledger.record(coffee(0, :one, 420))
  expect ledger.record(coffee(1, :three, 425))
  expect not ledger.record(coffee(0, :two, 439))
  expect not ledger.record(coffee(0, :hatch, 439))
  expect ledger.record(coffee(0, :two, 440))
}

test "a stool holds one customer, and the hatch any number" {
  var ledger = Ledger()
  expect ledger.record(coffee(0, :one, 420))
  expect not ledger.record(coffee(1, :one, 420))
  expect ledger.record(coffee(1, :hatch, 420))
  expect ledger.record(coffee(2, :hatch, 420))
}

test "a breakfast that runs past midnight still holds its stool" {
  var ledger = Ledger()
  expect ledger.record(coffee(0, :one, 1435))
  expect not ledger.record(coffee(1, :one, 5, day: 1))
}

test "a breakfast can't be written in behind a later one" {
  var ledger = Ledger()
  expect ledger.record(coffee(0, :one, 420, day: 1))
  expect not ledger.record(coffee(1, :two, 600))
}

test "a customer's mornings include the ones that they didn't collect" {
  var ledger = Ledger()
  expect ledger.record(coffee(7, :one, 420))
  expect ledger.record(coffee(2, :two, 420))
  expect ledger.record(Breakfast { ..coffee(7, :one, 420, day: 1), is_collected: false })
  expect ledger.mornings_of(7) == [0, 2] and ledger.mornings_of(5).is_empty()
  expect ledger.uncollected() == [2]
}
