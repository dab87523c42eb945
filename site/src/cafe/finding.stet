// Finding customers by some of their name.
import text_search
import ./familiar { Standing }

const most_offered = 8

// `more` is how many match besides those who are offered.
pub data Found { offered: List<Size>, more: Size }

spec fn matches(names: [Text], query: Str, leaving_out: Size?, who: Size) -> Bool {
  who < names.size and who != leaving_out and text_search.contains(names[who], query)
}

// Most mornings come first, and then whoever's first breakfast has the lower number.
spec fn ranks_no_lower(a: Standing, b: Standing) -> Bool {
  if a.mornings != b.mornings { a.mornings > b.mornings } else { a.first <= b.first }
}

// `names` and `standings` have an entry for each customer.
pub fn find(names: [Text], standings: [Standing], query: Str, leaving_out: Size?) -> Found {
  require standings.size == names.size
  claim every who in result.offered { matches(names, query, leaving_out, who) }
  claim every later in 0..result.offered.size {
    every earlier in 0..later {
      (a, b) = (result.offered[earlier], result.offered[later])
      a != b and ranks_no_lower(standings[a], standings[b])
    }
  }

  // Nobody is crowded out by someone with fewer mornings, or left off without a word.
  claim every who in 0..names.size {
    if matches(names, query, leaving_out, who) and not result.offered.has(who) {
      result.more > 0
        and every other in result.offered { ranks_no_lower(standings[other], standings[who]) }
    }
  }

  spec total = range_list(0, names.size).count(who => matches(names, query, leaving_out, who))
  claim result.offered.size == min(total, 8) and result.more == total - result.offered.size

  ranked = List
    .filled_by(names.size, who => Size(who))
    .filter(who => who != leaving_out and text_search.contains(names[who], query))
    .sorted_by(who => standings[who].rank())

  offered = ranked[..min(ranked.size, most_offered)]
  Found { offered, more: ranked.size - offered.size }
}
