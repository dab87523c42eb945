import ./calendar { on }
import ./menu

// 6 January 1997 was a Monday.
fn diary(turns: List<(Day, Turn)>, occasions: Map<Day, Order> = Map()) -> List<Text> {
  customer = Customer { name: "Ada", seat: :one, minute: 420, order: [:tea], turns, occasions }
  wishes(customer, 0).map(wish => {
    waiting = if wish.is_collected { "" } else { ", left" }
    "{calendar.date_of(wish.day).day}: {menu.describe(wish.order)} at {wish.seat.label}{waiting}"
  })
}

test "a habit changes on the day of each turn, and otherwise stays" {
  turns: List<(Day, Turn)> = [
    (on("1997-01-06"), :comes([:monday])),
    (on("1997-01-20"), :orders([:tea, :tea])),
    (on("1997-01-20"), :moves_to(:two)),
    (on("1997-01-27"), :leaves),
  ]
  expect diary(turns)
    == ["6: one tea at stool 1", "13: one tea at stool 1", "20: two teas at stool 2"]
}

test "a missed customer's order is made until they come back" {
  turns: List<(Day, Turn)> = [
    (on("1997-01-06"), :comes([:monday])),
    (on("1997-01-07"), :is_missed),
    (on("1997-01-14"), :comes([:friday])),
    (on("1997-01-18"), :leaves),
  ]
  expect diary(turns)
    == ["6: one tea at stool 1", "13: one tea at stool 1, left", "17: one tea at stool 1"]
}

test "an occasion replaces the usual, and brings back someone who has left" {
  turns: List<(Day, Turn)> = [(on("1997-01-08"), :leaves), (on("1997-01-06"), :comes([:monday]))]
  var occasions = Map<Day, Order>()
  occasions[on("1997-01-06")] = [:bun]
  occasions[on("1997-01-30")] = [:egg]
  expect diary(turns, occasions) == ["6: a bun at stool 1", "30: a fried egg at stool 1"]
}

expect diary([]).is_empty()
