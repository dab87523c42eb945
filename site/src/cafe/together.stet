// Who was in with whom, and on which mornings.
import ./ledger { Ledger }
import ./life { company }

const fewest_mornings = 3
const most_companions = 8

// A morning together, as the ids of one customer's breakfast and the other's.
pub data Meeting { own: Size, other: Size }

pub fn own_mornings(meetings: [Meeting]) -> List<Size> { meetings.map(it => it.own) }

// This customer's mornings with anyone at all, oldest first.
fn meetings_of(ledger: Ledger, customer: Size) -> List<Meeting> {
  var found = List<Meeting>()
  for own in ledger.mornings_of(customer) {
    if not ledger.breakfasts[own].is_collected { continue }
    for other in company(ledger, own) { found.push(Meeting { own, other }) }
  }

  found
}

fn only_with(ledger: Ledger, meetings: [Meeting], companion: Size) -> List<Meeting> {
  meetings.filter(it => ledger.breakfasts[it.other].customer == companion)
}

pub fn mornings_together(ledger: Ledger, customer: Size, companion: Size) -> List<Meeting> {
  only_with(ledger, meetings_of(ledger, customer), companion)
}

pub data Companion { customer: Size, meetings: List<Meeting> } where meetings.size > 0

// Everyone who was ever in with this customer.
fn companions_of(ledger: Ledger, customer: Size) -> List<Companion> {
  all = meetings_of(ledger, customer)
  var found = List<Companion>()
  for meeting in all {
    who = ledger.breakfasts[meeting.other].customer
    if not found.any(it => it.customer == who) {
      found.push(Companion { customer: who, meetings: only_with(ledger, all, who) })
    }
  }

  found
}

pub fn often_in_with(ledger: Ledger, customer: Size) -> List<Companion> {
  ranked = companions_of(ledger, customer)
    .filter(it => it.meetings.size >= fewest_mornings)
    .sorted_by(it => (-it.meetings.size, it.meetings[0].other))

  ranked[..min(ranked.size, most_companions)]
}
