// Who was in with whom, and on which mornings.
import ./ledger { Ledger, sitting }

const fewest_mornings = 3
const most_companions = 8

// The other breakfasts that were being eaten at some time during this one.
pub fn company(ledger: Ledger, id: Size) -> List<Size> {
  require id < ledger.breakfasts.size
  claim every other in result { other < ledger.breakfasts.size }
  claim every other, breakfast in ledger.breakfasts {
    result.has(other)
      == (other != id
        and breakfast.is_collected
        and (breakfast.start() - ledger.breakfasts[id].start()).abs() < 20)
  }

  claim every at in 1..result.size { result[at - 1] < result[at] }

  // Nobody is their own company, or shares their stool with it.
  claim every other in result {
    (theirs, own) = (ledger.breakfasts[other], ledger.breakfasts[id])
    theirs.customer != own.customer and (theirs.seat != own.seat or own.seat == :hatch)
  }

  start = ledger.breakfasts[id].start()
  first = ledger.breakfasts.partition_point(other => other.start() + sitting <= start)
  end = ledger.breakfasts.partition_point(other => other.start() < start + sitting)
  var others = List<Size>()
  for other in first..end {
    if other != id and ledger.breakfasts[other].is_collected { others.push(other) }
  }

  others
}

// A morning together, as the ids of one customer's breakfast and the other's.
pub data Meeting { own: Size, other: Size }

pub fn own_mornings(meetings: [Meeting]) -> List<Size> { meetings.map(it => it.own) }

// This has the owner's words, so that the claims don't take them from the code.
pub spec fn were_together(ledger: Ledger, own: Size, other: Size) -> Bool {
  if own >= ledger.breakfasts.size or other >= ledger.breakfasts.size { return false }
  (a, b) = (ledger.breakfasts[own], ledger.breakfasts[other])
  a.customer != b.customer
    and a.is_collected
    and b.is_collected
    and ((a.day - b.day) * 1440 + a.minute - b.minute).abs() < 20
}

pub spec fn is_theirs(ledger: Ledger, meeting: Meeting, customer: Size, companion: Size) -> Bool {
  were_together(ledger, meeting.own, meeting.other)
    and ledger.breakfasts[meeting.own].customer == customer
    and ledger.breakfasts[meeting.other].customer == companion
}

spec fn comes_before(a: Meeting, b: Meeting) -> Bool {
  a.own < b.own or (a.own == b.own and a.other < b.other)
}

// The oldest is first, and none is there twice.
pub spec fn are_in_order(meetings: [Meeting]) -> Bool {
  every later in 0..meetings.size {
    every earlier in 0..later { comes_before(meetings[earlier], meetings[later]) }
  }
}

// These are all of the two customers' mornings together, once each, and nothing else.
pub spec fn agree_with_slips(
  ledger: Ledger,
  meetings: [Meeting],
  customer: Size,
  companion: Size,
) -> Bool {
  are_in_order(meetings) and every it: Meeting {
    meetings.has(it) == is_theirs(ledger, it, customer, companion)
  }
}

fn meetings_at(ledger: Ledger, own: Size) -> List<Meeting> {
  require own < ledger.breakfasts.size
  claim are_in_order(result)
  claim every it: Meeting {
    result.has(it) == (it.own == own and were_together(ledger, own, it.other))
  }

  if not ledger.breakfasts[own].is_collected { return [] }
  company(ledger, own).map(other => Meeting { own, other })
}

// This customer's mornings with anyone at all, oldest first.
fn meetings_of(ledger: Ledger, customer: Size) -> List<Meeting> {
  claim are_in_order(result)
  claim every it: Meeting {
    result.has(it)
      == (were_together(ledger, it.own, it.other)
        and ledger.breakfasts[it.own].customer == customer)
  }

  var found = List<Meeting>()
  mornings = ledger.mornings_of(customer)
  for at, own in mornings {
    invariant every it in found { at > 0 and it.own <= mornings[at - 1] }
    invariant every it: Meeting {
      found.has(it) == (were_together(ledger, it.own, it.other) and mornings[..at].has(it.own))
    }

    found.extend(meetings_at(ledger, own))
  }

  found
}

fn only_with(ledger: Ledger, meetings: [Meeting], companion: Size) -> List<Meeting> {
  meetings.filter(it => ledger.breakfasts[it.other].customer == companion)
}

pub fn mornings_together(ledger: Ledger, customer: Size, companion: Size) -> List<Meeting> {
  claim agree_with_slips(ledger, result, customer, companion)

  only_with(ledger, meetings_of(ledger, customer), companion)
}

// So the count is the same, whichever of the two you start from.
pub proof fn both_count_the_same(
  ledger: Ledger,
  one: Size,
  another: Size,
  ones: [Meeting],
  anothers: [Meeting],
) {
  require agree_with_slips(ledger, ones, one, another)
  require agree_with_slips(ledger, anothers, another, one)
  claim ones.size == anothers.size

  pigeonhole(ones, it => Meeting { own: it.other, other: it.own }, anothers)
  pigeonhole(anothers, it => Meeting { own: it.other, other: it.own }, ones)
}

pub data Companion { customer: Size, meetings: List<Meeting> } where meetings.size > 0

// Everyone who was ever in with this customer.
fn companions_of(ledger: Ledger, customer: Size) -> List<Companion> {
  claim every it in result { agree_with_slips(ledger, it.meetings, customer, it.customer) }
  claim every later in 0..result.size {
    every earlier in 0..later { result[earlier].customer != result[later].customer }
  }

  claim every meeting: Meeting {
    every who: Size {
      if is_theirs(ledger, meeting, customer, who) {
        any it in result { it.customer == who }
      }
    }
  }

  all = meetings_of(ledger, customer)
  var found = List<Companion>()
  for at, meeting in all {
    invariant every done in all[..at] {
      any it in found { it.customer == ledger.breakfasts[done.other].customer }
    }

    who = ledger.breakfasts[meeting.other].customer
    if not found.any(it => it.customer == who) {
      found.push(Companion { customer: who, meetings: only_with(ledger, all, who) })
    }
  }

  found
}

// Most mornings come first, and then whoever's first breakfast together has the lower number.
spec fn ranks_no_lower(a: Companion, b: Companion) -> Bool {
  if a.meetings.size != b.meetings.size { return a.meetings.size > b.meetings.size }
  a.meetings[0].other <= b.meetings[0].other
}

pub fn often_in_with(ledger: Ledger, customer: Size) -> List<Companion> {
  claim result.size <= 8
  claim every it in result {
    it.meetings.size >= 3 and agree_with_slips(ledger, it.meetings, customer, it.customer)
  }

  claim every later in 0..result.size {
    every earlier in 0..later {
      ranks_no_lower(result[earlier], result[later])
        and result[earlier].customer != result[later].customer
    }
  }

  // Nobody with three mornings is left off, except by eight who rank no lower.
  claim every other in companions_of(ledger, customer) {
    other.meetings.size < 3
      or result.has(other)
      or (result.size == 8 and every it in result { ranks_no_lower(it, other) })
  }

  ranked = companions_of(ledger, customer)
    .filter(it => it.meetings.size >= fewest_mornings)
    .sorted_by(it => (-it.meetings.size, it.meetings[0].other))

  ranked[..min(ranked.size, most_companions)]
}
