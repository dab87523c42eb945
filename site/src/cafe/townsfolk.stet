// The rest of the town and its visitors, whose lives are dealt from a few common shapes.
import random { Rng }
import ./calendar { Day, Minute, Weekday, at, day_count }
import ./habits { Customer, Turn }
import ./ledger { Seat }
import ./menu { Item, Order }

const year = 365

fn one_of<T: Copy>(edit rng: Rng, choices: [T]) -> T { choices[rng.below(choices.size)] }

fn arrival(edit rng: Rng) -> Minute { at(5, 30) + rng.below(5 * 60 + 30) }

// The boats eat first and heartily, and the sweet things go to those who sleep late.
fn dish_for(edit rng: Rng, minute: Minute) -> Item {
  if minute < at(6, 45) {
    return one_of<Item>(edit rng, [:kipper, :kipper, :bacon_roll])
  }

  if minute < at(8, 0) {
    return one_of<Item>(edit rng, [:bacon_roll, :fry_up, :fry_up, :toast])
  }

  if minute < at(9, 30) {
    return one_of<Item>(edit rng, [:toast, :toast, :egg, :grapefruit])
  }

  one_of<Item>(edit rng, [:pancake, :pancake, :bun, :porridge])
}

// The orders of one life, from first to last.
fn fortune(edit rng: Rng, dish: Item) -> List<Order> {
  drink = one_of<Item>(edit rng, [:coffee, :coffee, :tea])
  match rng.below(12) {
    0 | 1 => [[drink, dish], [drink, drink, dish]]
    2 => [[drink, dish], [drink, drink, dish], [drink, drink, dish, :small_pancake]]
    3 => [[drink, dish], [drink, drink, dish, dish], [drink], [drink, dish]]
    4 => [[drink, drink, dish], [drink, dish]]
    5 => [[drink, dish], [drink, dish, :sausage], [drink, dish]]
    6 => [[:cocoa, dish], [:juice, dish], [drink, dish]]
    7 => [[drink, dish, :small_pancake], [drink, :cocoa, dish, :pancake], [drink, dish]]
    8 => [[drink, dish], [:juice, :porridge], [drink, dish]]
    else => [[drink, dish]]
  }
}

// Someone who comes once or twice a week for years, with `midway` near the middle of their stay.
pub fn regular(edit rng: Rng, name: Text, seat: Seat, midway: Day) -> Customer {
  minute = arrival(edit rng)
  dish = dish_for(edit rng, minute)
  orders = fortune(edit rng, dish)

  first = max(midway - year - rng.below(7 * year), 0)
  end = min(midway + year + rng.below(7 * year), day_count)

  days_a_week = if rng.chance(0.25) { 2 } else { 1 }
  var turns: List<(Day, Turn)> = [(first, :comes(rng.sample(Weekday.all, days_a_week)))]
  share = (end - first) / orders.size
  for stage in 1..orders.size {
    turns.push((first + stage * share - rng.below(share / 2), :orders(orders[stage])))
  }

  if end < day_count {
    if dish == :toast and rng.chance(0.2) { turns.push((end - 28 - rng.below(21), :is_missed)) }
    turns.push((end, :leaves))
  }

  Customer { name, seat, minute, order: orders[0], turns }
}

// Someone who's in town for a few days, most likely in the summer.
pub fn visitor(edit rng: Rng, name: Text, seat: Seat) -> Customer {
  minute = arrival(edit rng)
  drink = one_of<Item>(edit rng, [:coffee, :coffee, :tea, :cocoa, :juice])
  day_of_year = if rng.chance(0.3) { 150 + rng.below(100) } else { rng.below(year - 7) }
  first = rng.below(30) * day_count / 30 + day_of_year
  turns: List<(Day, Turn)> = [
    (first, :comes(Weekday.all.map(day => day))),
    (first + 1 + rng.below(6), :leaves),
  ]
  Customer { name, seat, minute, order: [drink, dish_for(edit rng, minute)], turns }
}

test "any luck gives a regular at least a year of mornings, and a visitor at most six" (
  seed: u32,
  midway: Day,
) {
  var rng = random.new(seed)
  expect habits.wishes(regular(edit rng, "Ada", :one, midway), 0).size >= 52
  expect 1 <= habits.wishes(visitor(edit rng, "Ned", :one), 1).size <= 6
}
