test "there are exactly a hundred thousand breakfasts, from the first day to the last" {
  breakfasts = thirty_years().ledger.breakfasts
  expect breakfasts.size == 100_000
  expect breakfasts[0].day == 0 and breakfasts[99_999].day == calendar.day_count - 1
  expect not breakfasts.any(it => on("2020-03-23") <= it.day <= on("2020-07-03"))
}

test "the history is the same every time" { expect thirty_years() == thirty_years() }

test "no two customers share a name, and no name is served twice in a day" {
  history = thirty_years()
  expect Set.of(history.names).size == history.names.size
  visits = history.ledger.breakfasts.map(it => (history.names[it.customer], it.day))
  expect Set.of(visits).size == 100_000
}

test "the cast get just what was written for them, whenever the café is open" {
  history = thirty_years()
  for id, regular in cast.regulars() {
    served = history.ledger.mornings_of(id).map(morning => {
      Breakfast { ..history.ledger.breakfasts[morning], minute: regular.minute }
    })

    expect served == habits.wishes(regular, id).filter(wish => is_open(wish.day))
  }
}

test "a crowd that wants one stool spreads along the counter and out to the hatch" {
  crowd = List.filled_by(4, customer => {
    Breakfast { customer, day: 0, minute: 420, seat: :seven, order: [:tea] }
  })

  seats = serve(crowd).sorted_by(it => it.customer).map(it => it.seat)
  expect seats == [:seven, :eight, :hatch, :hatch]
}
