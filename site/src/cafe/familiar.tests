import ./cast
import ./history { History }

fn called(cafe: History, name: Str) -> Text {
  cafe.counter_names[cafe.names.find(name) else panic("they're a customer")]
}

test "the cast go by their first names, and The Gull stays The Gull" {
  expect history.thirty_years().counter_names[..cast.size] == [
    "Marta", "Albert", "Ruth", "Walter", "Ewan", "Iris", "Dennis", "Noor", "Tomas", "Pia", "Edith",
    "Col", "Samuel", "The Gull",
  ]
}

test "nobody seems to sit on two stools, since no name that she uses comes twice in a day" {
  cafe = history.thirty_years()
  plates = cafe.ledger.breakfasts.map(it => (cafe.counter_names[it.customer], it.day))
  expect Set.of(plates).size == 100_000
}

// They had 1,112 and 1,187 mornings, and 2 and 591.
test "of namesakes who shared a day, the one with fewer mornings has a longer name" {
  cafe = history.thirty_years()
  expect ["Priya Ellery", "Priya Kaur", "Ivo Roche", "Ivo Rossi"].map(name => called(cafe, name))
    == ["Priya E", "Priya", "Ivo Roche", "Ivo"]
}

test "a regular doesn't go by her full name for the sake of a visitor with her initial" {
  cafe = history.thirty_years()
  expect ["Pearl Amato", "Pearl Nance", "Pearl Nash"].map(name => called(cafe, name))
    == ["Pearl", "Pearl N", "Pearl Nash"]
}

test "every name agrees with a slow comparison of each two customers' days" {
  set_time_limit(120s)
  cafe = history.thirty_years()
  words = cafe.names.map(name => name.words().list().map(word => "{word}"))
  var mornings = List.filled(cafe.names.size, List<Size>())
  for id, breakfast in cafe.ledger.breakfasts { mornings[breakfast.customer].push(id) }
  days = mornings.map(ids => Set.of(ids.map(id => cafe.ledger.breakfasts[id].day)))
  for who in cast.size..cafe.names.size {
    var gives_way = false, shares_initial = false
    for other in 0..cafe.names.size {
      if other == who or words[other][0] != words[who][0] { continue }
      if not days[who].keys().any(day => days[other].has(day)) { continue }
      lead = mornings[other].size - mornings[who].size
      if lead < 0 or (lead == 0 and mornings[other][0] > mornings[who][0]) { continue }
      gives_way = true
      if words[other][1][0] == words[who][1][0] { shares_initial = true }
    }

    ending = if shares_initial { words[who][1] } else { "{Char(words[who][1][0])}" }
    expect cafe.counter_names[who]
      == if gives_way { "{words[who][0]} {ending}" } else { words[who][0] }
  }
}

test "a first name alone is normal: over four customers in five have one, and nine plates in ten" {
  cafe = history.thirty_years()
  expect cafe.counter_names.count(name => not name.has(' ')) * 5 > cafe.names.size * 4
  expect cafe.ledger.breakfasts.count(it => not cafe.counter_names[it.customer].has(' ')) > 90_000
}
