import ./habits
import ./ledger { Breakfast }
import ./menu

fn mornings(customer: Customer) -> List<Breakfast> { habits.wishes(customer, 0) }

test "Marta's second coffee begins a week after Tomas's last" {
  his_last = mornings(tomas()).last() else panic("he came")
  first_together = mornings(marta()).first_where(it => it.order.size == 2) else panic("they met")
  expect first_together.day - his_last.day == 7
}

test "Ruth sits on every stool but Edith's, in order, and then orders for both" {
  seats = Set.of(mornings(ruth()).map(morning => Int(morning.seat)))
  expect seats.keys() == [8, 7, 6, 5, 4, 3, 2]
  latest = mornings(ruth()).last() else panic("she came")
  expect menu.describe(latest.order) == "two teas and a bun"
}

expect mornings(samuel()).size == 30
expect mornings(albert()).count(morning => not morning.is_collected) == 9 * 7
