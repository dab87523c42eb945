import ./calendar { on }
import ./history
import ./made_up { teas_on }

test "Marta's chapters meet, but for the winter when she stayed away" {
  ledger = history.thirty_years().ledger
  band = band_of(ledger, life.life_of(ledger, 0))
  expect band.chapters[0] == Span { from: on("1997-01-04"), until: on("2002-06-08") }
  expect band.chapters[5] == Span { from: on("2022-03-05"), until: on("2022-10-23") }
  expect band.absences == [Span { from: on("2022-10-23"), until: on("2023-02-18") }]
}

test "every life's band runs from its first morning to its last, with no gap or overlap" {
  set_time_limit(120s)
  cafe = history.thirty_years()
  for customer in 0..cafe.names.size {
    story = life.life_of(cafe.ledger, customer)
    band = band_of(cafe.ledger, story)
    days = story.mornings.map(id => cafe.ledger.breakfasts[id].day)
    var reached: Int = days[0]
    for span in (band.chapters + band.absences).sorted_by(it => it.from) {
      expect span.from == reached and span.from < span.until
      reached = span.until
    }

    expect reached == days[days.size - 1] + 1 and band.chapters.size == story.chapters.size
  }
}

test "mornings are joined up if they're no more than four weeks apart" {
  ledger = teas_on([0, 28, 57])
  expect spells(ledger, [0, 1, 2]) == [Span { from: 0, until: 29 }, Span { from: 57, until: 58 }]
  expect spells(ledger, []) == []
}
