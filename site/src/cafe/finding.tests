import ./history

test "whoever has over 50 mornings is offered for what she calls them" {
  set_time_limit(120s)
  cafe = history.thirty_years()
  standings = familiar.standings(cafe.names.size, cafe.ledger)
  regulars = List
    .filled_by(cafe.names.size, who => Size(who))
    .filter(who => cafe.ledger.mornings_of(who).size > 50)

  missed = regulars.count(who => {
    not find(cafe.names, standings, cafe.counter_names[who], none).offered.has(who)
  })

  expect (regulars.size, missed) == (164, 0)
}

test "anyone comes first for their full name" {
  set_time_limit(120s)
  cafe = history.thirty_years()
  standings = familiar.standings(cafe.names.size, cafe.ledger)
  for who, name in cafe.names {
    expect (name, find(cafe.names, standings, name, none).offered.first()) == (name, some(who))
  }
}
