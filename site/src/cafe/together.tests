import ./history
import ./made_up { ledger_of, served }

// Each is a customer, a day, a minute and whether it was collected.
fn at_the_hatch(visits: [(Size, Int, Int, Bool)]) -> Ledger {
  ledger_of(visits.map(((customer, day, minute, is_collected)) => {
    served(day, customer: customer, minute: minute, seat: :hatch, is_collected: is_collected)
  }))
}

test "company is whoever overlapped, and really came" {
  ledger = at_the_hatch([
    (0, 0, 400, true), (1, 0, 401, true), (2, 0, 420, true),
    (3, 0, 425, false), (4, 0, 439, true), (5, 0, 440, true),
  ])

  expect company(ledger, 2) == [1, 4]
}

test "two were in together if they came under twenty minutes apart, and both collected" {
  ledger = at_the_hatch([
    (0, 0, 400, true), (1, 0, 419, true),
    (0, 1, 400, true), (1, 1, 420, true),
    (0, 2, 400, false), (1, 2, 400, true),
    (1, 3, 400, false), (0, 3, 400, true),
    (1, 4, 381, true), (0, 4, 400, true),
  ])

  expect mornings_together(ledger, 0, 1).map(it => (it.own, it.other)) == [(0, 1), (9, 8)]
  expect mornings_together(ledger, 1, 0).map(it => (it.own, it.other)) == [(1, 0), (8, 9)]
  expect mornings_together(ledger, 0, 0) == [] and mornings_together(ledger, 0, 2) == []
}

test "it takes three mornings together to be listed" {
  days = each(2, 3)
  ledger = at_the_hatch(List.filled_by(2 * days, at => (Size(at % 2), Int(at / 2), Int(400), true)))

  expect often_in_with(ledger, 0).size == days - 2
}

// The slow way: every two slips of a day are compared. For each customer, this gives everyone
// whom they were in with, and that person's breakfasts on those mornings.
fn from_the_slips(cafe: history.History) -> List<Map<Size, List<Size>>> {
  slips = cafe.ledger.breakfasts
  var by_day = Map<Int, List<Size>>()
  for id, slip in slips {
    if slip.is_collected { by_day.get_or_insert(slip.day, []).push(id) }
  }

  var found = List.filled(cafe.names.size, Map<Size, List<Size>>())
  for _, ids in by_day {
    for own in ids {
      for other in ids {
        if own != other and (slips[own].minute - slips[other].minute).abs() < 20 {
          found[slips[own].customer].get_or_insert(slips[other].customer, []).push(other)
        }
      }
    }
  }

  found
}

test "everyone's list agrees with the slips" {
  set_time_limit(120s)
  cafe = history.thirty_years()
  all = from_the_slips(cafe)
  expect all[0].size == 137
  for customer, met in all {
    var wanted = met.values().filter(ids => ids.size >= 3).sorted_by(ids => (-ids.size, ids[0]))
    wanted.truncate(8)
    listed = often_in_with(cafe.ledger, customer)
    expect listed.map(it => it.meetings.map(meeting => meeting.other)) == wanted
    expect listed.map(it => it.customer)
      == wanted.map(ids => cafe.ledger.breakfasts[ids[0]].customer)
    for companion in listed {
      expect own_mornings(companion.meetings) == all[companion.customer].get(customer)
    }
  }
}
