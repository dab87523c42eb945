import ./calendar { on }
import ./menu

// 6 January 1997 was a Monday.
fn diary(turns: List<(Day, Turn)>, occasions: Map<Day, Order> = Map()) -> List<Text> {
  customer = Customer { name: "Ada", seat: :one, minute: 420, order: [:tea], turns, occasions }
  wishes(customer, 0).map(wish => {
    waiting = if wish.is_collected { "" } else { ", left" }
    "{calendar.date_of(wish.day).day}: {menu.describe(wish.order)} at {wish.seat.label}{waiting}"
  })
}

test "a habit changes on the day of each turn, and otherwise stays" {
  turns: List<(Day, Turn)> = [
    (on("1997-01-06"), :comes([:monday])),
    (on("1997-01-20"), :orders([:tea, :tea])),
    (on("1997-01-20"), :moves_to(:two)),
    (on("1997-01-27"), :leaves),
  ]
  expect diary(turns)
    == ["6: one tea at stool 1", "13: one tea at stool 1", "20: two teas at stool 2"]
}

test "a missed customer's order is made until they come back" {
  turns: List<(Day, Turn)> = [
    (on("1997-01-06"), :comes([:monday])),
    (on("1997-01-07"), :is_missed),
    (on("1997-01-14"), :comes([:friday])),
    (on("1997-01-18"), :leaves),
  ]
  expect diary(turns)
    == ["6: one tea at stool 1", "13: one tea at stool 1, left", "17: one tea at stool 1"]
}

test "an occasion replaces the usual, and brings back someone who has left" {
  turns: List<(Day, Turn)> = [(on("1997-01-08"), :leaves), (on("1997-01-06"), :comes([:monday]))]
  var occasions = Map<Day, Order>()
  occasions[on("1997-01-06")] = [:bun]
  occasions[on("1997-01-30")] = [:egg]
  expect diary(turns, occasions) == ["6: a bun at stool 1", "30: a fried egg at stool 1"]
}

test "someone who leaves and comes back on one day goes on coming" {
  day = on("2026-12-20")
  expect diary([(day, :leaves), (day, :comes([:monday]))])
    == ["21: one tea at stool 1", "28: one tea at stool 1"]
}

expect diary([]).is_empty()

// The latest turn by this day that's of some kind. Of two on one day, it's the one listed last.
fn latest_turn(customer: Customer, day: Day, is_of_kind: fn(Turn) -> Bool) -> Turn? {
  var latest: (Day, Turn)? = none
  for (when, turn) in customer.turns {
    if (latest?.0 else 0) <= when <= day and is_of_kind(turn) { latest = (when, turn) }
  }

  latest?.1
}

// A slow model of `wishes`, which works each day out from the whole story and keeps no habit.
fn wish_on(customer: Customer, day: Day) -> Breakfast? {
  var wish = Breakfast {
    customer: 0,
    day,
    minute: customer.minute,
    seat: customer.seat,
    order: customer.order,
  }

  if latest_turn(customer, day, it => it is :moves_to(_)) is some(:moves_to(seat)) {
    wish.seat = seat
  }

  if customer.occasions.get(day) is some(order) { return Breakfast { ..wish, order } }

  some(:comes(days)) = latest_turn(customer, day, it => it is :comes(_) | :leaves) else return none
  if not days.has(calendar.weekday_of(day)) { return none }
  if latest_turn(customer, day, it => it is :orders(_)) is some(:orders(order)) {
    wish.order = order
  }

  wish.is_collected =
    latest_turn(customer, day, it => it is :comes(_) | :is_missed) is some(:comes(_))
  wish
}

// With so few days, turns often fall on the same one.
type LateDay = Int where calendar.day_count - 20 <= it < calendar.day_count

test "each morning follows from the latest turns before it" (
  turns: List<(LateDay, Turn)>,
  occasions: List<(LateDay, Order)>,
) {
  customer = Customer {
    name: "Ada",
    seat: :one,
    minute: 420,
    order: [:tea],
    turns: turns.map(it => (Day(it.0), it.1)),
    occasions: Map.of(occasions, it => (Day(it.0), it.1)),
  }

  days = List.filled_by(30, at => Day(calendar.day_count - 30 + at))
  expect wishes(customer, 0) == days.filter_map(day => wish_on(customer, day))
}
