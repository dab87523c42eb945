import codec
import sha256 { Sha256 }
import ./calendar
import ./history
import ./made_up { daily, ledger_of, served, teas_on }
import ./menu { Item }

fn told(ledger: Ledger, rows: [Row]) -> List<Text> {
  rows.map(row => {
    year = calendar.date_of(ledger.breakfasts[row.first()].day).year
    "{year}: {menu.describe(row.order)} at {row.settled_at.label}"
  })
}

test "Marta's life can be read from her orders alone" {
  ledger = history.thirty_years().ledger
  marta = life_of(ledger, 0)
  expect told(ledger, marta.chapters) == [
    "1997: one coffee at stool 7",
    "2002: two coffees at stool 7",
    "2006: two coffees and a very small pancake at stool 7",
    "2011: two coffees and a pancake at stool 7",
    "2019: two coffees at stool 7",
    "2022: a coffee and porridge at the hatch",
    "2023: one coffee at stool 7",
  ]
  expect told(ledger, marta.exceptions) == ["2023: two coffees at stool 7"]
}

test "one odd morning or a borrowed stool doesn't end a chapter" {
  life = life_of(daily([(:tea, :one, true), (:bun, :one, true), (:tea, :two, true)]), 0)
  expect life.chapters.map(it => it.mornings) == [[0, 2]]
  expect life.exceptions.map(it => it.mornings) == [[1]]
  expect life.chapter_at(1) == 0
}

test "a new stool begins a chapter once it's been taken eight times running" {
  (times, sizes) = each((7, "17"), (8, "8 10"))
  seats = List.filled(8, Seat.one) + List.filled(times, Seat.two) + List.filled(2, Seat.one)
  life = life_of(daily(seats.map(seat => (Item.tea, seat, true))), 0)
  expect life.chapters.map(it => "{it.mornings.size}").join(" ") == sizes
}

test "an absence ends a chapter once it's over four hundred days" {
  ledger = teas_on([0, 400, 801])
  expect life_of(ledger, 0).chapters.map(it => it.mornings) == [[0, 1], [2]]
}

test "a forgotten order doesn't hide a long absence" {
  ledger = ledger_of([served(0), served(401, is_collected: false), served(402)])
  expect life_of(ledger, 0).chapters.map(it => it.mornings) == [[0], [2]]
}

test "the usual counts every chapter that had it" {
  items: List<Item> = [:tea, :tea, :bun, :bun, :bun, :tea, :tea]
  expect life_of(daily(items.map(item => (item, Seat.one, true))), 0).usual() == [:tea]
}

test "every morning is told once, under what was ordered" (choices: List<(Bool, Seat, Bool)>) {
  ledger = daily(choices.map(it => (if it.0 { Item.tea } else { Item.bun }, it.1, it.2)))
  life = life_of(ledger, 0)
  rows = life.chapters + life.exceptions
  expect rows.flat_map(row => row.mornings).sorted() == List.filled_by(choices.size, id => id)
  for row in rows {
    for id in row.mornings {
      expect ledger.breakfasts[id].order == row.order
      expect ledger.breakfasts[id].is_collected == row.is_collected
    }
  }
}

test "a forgotten order is an exception wherever it falls" (choices: List<(Bool, Bool)>) {
  // A week of collected orders comes between the choices, so none of them is in a stretch.
  var mornings = List<(Item, Seat, Bool)>()
  for at, (is_tea, is_collected) in choices {
    item = if is_tea { Item.tea } else { Item.bun }
    if at > 0 { mornings.extend(List.filled(7, (item, Seat.one, true))) }
    mornings.push((item, Seat.one, is_collected))
  }

  expect life_of(daily(mornings), 0).chapters.all(it => it.is_collected)
}

test "the rows of every life stay as they are" {
  set_time_limit(120s)
  cafe = history.thirty_years()
  var all = Sha256()
  for customer in 0..cafe.names.size {
    life = life_of(cafe.ledger, customer)
    for rows in [life.chapters, life.exceptions] {
      all.add("{rows.map(row => row.mornings.map(id => "{id}").join(" ")).join(",")}\n")
    }
  }

  expect codec.hex(all.digest()[..8]) == "06de8c1af58c1279"
}
