// Where a life falls in the thirty years, for a chart.
import ./ledger { Ledger }
import ./life { Life }
import ./telling

// Mornings this many days apart would touch on the chart anyway.
const longest_gap = 28

// From one day up to, but not including, another.
pub data Span { from: Int, until: Int }

// There's a span for each of the life's chapters, and for each absence that its rows mention.
pub data Band { chapters: List<Span> = [], absences: List<Span> = [] }

// A chapter lasts until the next one begins, unless they stayed away in between. The first and the
// last reach to the ends of the life, where there may be a forgotten order.
pub fn band_of(ledger: Ledger, life: Life) -> Band {
  var band = Band {}
  for at, chapter in life.chapters {
    first = if at == 0 { life.mornings[0] } else { chapter.first() }
    is_last = at == life.chapters.size - 1
    last = if is_last { life.mornings[life.mornings.size - 1] } else { chapter.last() }
    from = ledger.breakfasts[first].day
    var until: Int = ledger.breakfasts[last].day + 1
    if life.chapters.get(at + 1) is some(next) {
      back = ledger.breakfasts[next.first()].day
      if telling.absence(ledger, chapter, next) is none {
        until = back
      } else {
        band.absences.push(Span { from: until, until: back })
      }
    }

    band.chapters.push(Span { from, until })
  }

  band
}

// These mornings, with those that are close joined up. The oldest has to be first.
pub fn spells(ledger: Ledger, mornings: [Size]) -> List<Span> {
  var found = List<Span>()
  for day in mornings.map(id => ledger.breakfasts[id].day) {
    if found.last() is some(latest) and day - latest.until < longest_gap {
      found[found.size - 1].until = day + 1
    } else {
      found.push(Span { from: day, until: day + 1 })
    }
  }

  found
}
