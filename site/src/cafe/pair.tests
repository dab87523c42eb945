import ./history
import ./ledger { Breakfast }
import ./made_up { ledger_of, served }
import ./menu { Item }

test "whoever's first breakfast has the lower number is named first, from either side" {
  cafe = history.thirty_years()
  (ruth, edith) = (2, 10)
  expect [cafe.names[ruth], cafe.names[edith]] == ["Ruth Abara", "Edith Marsh"]
  expect Pair.of(cafe.ledger, ruth, edith) == Pair { first: edith, second: ruth }
  expect Pair.of(cafe.ledger, edith, ruth) == Pair { first: edith, second: ruth }
  expect Pair.of(cafe.ledger, ruth, ruth) is none
}

// The days of each row, for two people who came together daily. Each day has their two servings.
fn rows_of(days: [(Item, Seat, Item, Seat)]) -> List<List<Int>> {
  var breakfasts = List<Breakfast>()
  for day, (her_item, her_seat, his_item, his_seat) in days {
    breakfasts.push(served(day, seat: her_seat, item: her_item))
    breakfasts.push(served(day, customer: 1, minute: 425, seat: his_seat, item: his_item))
  }

  ledger = ledger_of(breakfasts)
  combinations(ledger, mornings_together(ledger, 0, 1))
    .map(row => row.meetings.map(it => Int(ledger.breakfasts[it.own].day)))
}

test "a change of either order or either seat makes a row, and one that recurs doesn't" {
  expect rows_of([]) == []
  expect rows_of([
    (:tea, :one, :bun, :two),
    (:egg, :one, :bun, :two),
    (:tea, :six, :bun, :two),
    (:tea, :one, :egg, :two),
    (:tea, :one, :bun, :six),
    (:bun, :two, :tea, :one),
    (:tea, :one, :bun, :two),
  ]) == [[0, 6], [1], [2], [3], [4], [5]]
}
