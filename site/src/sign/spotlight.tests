import ../cafe/pair { Pair }

test "a life's spotlight is on all of that customer's mornings, and no others" {
  set_time_limit(120s)
  cafe = history.thirty_years()
  for customer in 0..100 {
    lit = on_life(cafe, life.life_of(cafe.ledger, customer)).lit()
    expect lit.sorted() == cafe.ledger.mornings_of(customer)
  }
}

test "Marta's last coffees are the color of her first" {
  cafe = history.thirty_years()
  colors = on_life(cafe, life.life_of(cafe.ledger, 0)).tags.map(tag => tag.color)
  expect colors[0] == colors[6] and colors[1] == colors[4] and colors[0] != colors[1]
}

test "the filter's tags name those who were missed ten times or more, at one of their own dabs" {
  cafe = history.thirty_years()
  all = on_uncollected(cafe).tags
  expect all.map(tag => tag.text).sorted() == ["Albert", "Col", "Ewan", "Iris"]
  for tag in all {
    breakfast = cafe.ledger.breakfasts[tag.id]
    expect cafe.counter_names[breakfast.customer] == tag.text and breakfast.order == tag.order
    expect not breakfast.is_collected
  }
}

test "a pair lights both lives, and just their mornings together stand out" {
  cafe = history.thirty_years()
  (names, lit, standing_out, uncollected) = each(
    (["Marta Quill", "Tomas Reyes"], 1726, 130, 0),
    (["Col Maddern", "Ewan Maddern"], 3508, 1760, 65),
    (["Tomas Reyes", "Pia Reyes-Quill"], 270, 0, 0),
  )

  [one, another] = names.filter_map(name => cafe.names.find(name)) else panic("they're regulars")
  both = Pair.of(cafe.ledger, one, another) else panic("they differ")
  lights = on_pair(cafe, both.lives(cafe.ledger))
  expect lights.lit().size == lit and Set.of(lights.lit()).size == lit
  expect lights.strands.filter(it => it.shine == :together).sum(it => it.mornings.size)
    == standing_out
  expect lights.strands.filter(it => it.color == frost).sum(it => it.mornings.size) == uncollected
  for tag in lights.tags {
    slip = cafe.ledger.breakfasts[tag.id]
    expect tag.customer == slip.customer and tag.order == slip.order
    expect tag.band == pair_color(if slip.customer == both.first { :first } else { :second })
    expect tag.color == if slip.is_collected { tag.band } else { frost }
  }

  for strand in lights.strands {
    for slip in strand.mornings.map(id => cafe.ledger.breakfasts[id]) {
      theirs = pair_color(if slip.customer == both.first { :first } else { :second })
      expect slip.customer == one or slip.customer == another
      expect strand.color == if slip.is_collected { theirs } else { frost }
      expect slip.is_collected or strand.shine == :spark
    }
  }
}
