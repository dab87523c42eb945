import ../cafe/calendar { on }
import ../cafe/kept_warm { stretches }
import ../cafe/pair { Pair }
import ./alphabet

test "the sign advertises the usual of the time, even on an anniversary" {
  cafe = history.thirty_years()
  marta = life.life_of(cafe.ledger, 0)
  ribbons = ["2007-01-06", "2023-06-08"].map(day => {
    id = marta.mornings.first_where(it => cafe.ledger.breakfasts[it].day == on(day))
    advertising(cafe, marta, id else panic("she came")).ribbon
  })

  expect ribbons == ["two coffees & a very small pancake", "one coffee"]
}

test "in every life, the sign has their name, and the order of each morning but the exceptions" {
  set_time_limit(120s)
  cafe = history.thirty_years()
  for customer, name in cafe.counter_names {
    story = life.life_of(cafe.ledger, customer)

    // An exception on a first morning has the usual of the chapter that follows.
    var usual = menu.describe(story.chapters[0].order)
    for id in story.mornings {
      if not story.exceptions.any(it => it.mornings.has(id)) {
        usual = menu.describe(cafe.ledger.breakfasts[id].order)
      }

      words = advertising(cafe, story, id)
      expect (words.headline, words.ribbon.replace("&", "and")) == ("{name}'s usual", usual)
    }
  }
}

test "the painter has a letter for all that the sign can ever say" {
  set_time_limit(120s)
  cafe = history.thirty_years()
  var wordings: List<Wording> = [everyday, waiting(1_234_567_890)]
  for customer in 0..cafe.names.size {
    story = life.life_of(cafe.ledger, customer)
    for chapter in story.chapters { wordings.push(advertising(cafe, story, chapter.first())) }
    if Pair.of(cafe.ledger, 0, customer) is some(both) {
      wordings.push(pairing(cafe, both.lives(cafe.ledger)))
    }
  }

  for words in wordings {
    for letter in "{words.headline}{words.ribbon}{words.footnote}".upper_ascii().chars {
      expect alphabet.glyph(letter) is not none
    }
  }
}

test "a pair's sign counts their mornings together, and gives years if there were any" {
  set_time_limit(120s)
  cafe = history.thirty_years()
  said = List
    .filled_by(cafe.names.size, who => Pair.of(cafe.ledger, 0, who))
    .filter_map(both => both.map(it => pairing(cafe, it.lives(cafe.ledger)).aloud()))

  expect said.has("Marta & Tomas: 65 mornings together. 2001–2002.")
  expect said.has("Marta & Ruth: Never in together.")
  expect said.any(it => it.contains(": 1 morning together. "))
}

test "a pair of namesakes can be told apart, whether or not they ever shared a day" {
  set_time_limit(120s)
  cafe = history.thirty_years()
  (names, headline) = each(
    (["Priya Ellery", "Priya Kaur"], "Priya & Priya E"),
    (["Ivo Roche", "Ivo Rossi"], "Ivo & Ivo Roche"),
    (["Priya Costa", "Priya Kaur"], "Priya C & Priya K"),
    (["Cecil Bell", "Cecil Birch"], "Cecil Bell & Cecil Birch"),
    (["Priya Sato", "Priya Salt"], "Priya Sato & Priya Salt"),
  )

  [one, another] = names.filter_map(name => cafe.names.find(name)) else panic("they're customers")
  both = Pair.of(cafe.ledger, one, another) else panic("they differ")
  expect pairing(cafe, both.lives(cafe.ledger)).headline == headline
}

test "on all 100,000, the sign says \"Kept warm for\" just when that order is on the list" {
  set_time_limit(120s)
  cafe = history.thirty_years()
  listed = Set.of(stretches(cafe.ledger).flat_map(it => it.mornings))
  for customer in 0..cafe.names.size {
    story = life.life_of(cafe.ledger, customer)
    for id in story.mornings {
      is_said = advertising(cafe, story, id).footnote.starts_with("Kept warm for")
      expect (id + 1, is_said) == (id + 1, listed.has(id))
    }
  }
}
