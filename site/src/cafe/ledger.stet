// The record of every breakfast, and the rules about who can sit where.
import ./calendar { Day, Minute }
import ./menu { Order }

// Every breakfast takes this many minutes.
pub const sitting = 20

// There are eight stools at the counter, and a hatch on the quay where any number can wait.
pub table Seat | label: Str {
  hatch        | "the hatch"
  one          | "stool 1"
  two          | "stool 2"
  three        | "stool 3"
  four         | "stool 4"
  five         | "stool 5"
  six          | "stool 6"
  seven        | "stool 7"
  eight        | "stool 8"
}

pub data Breakfast {
  customer: Size,
  day: Day,
  minute: Minute,
  seat: Seat,
  order: Order,
  is_collected: Bool = true,
}

// Minutes since midnight on the day that the café opened.
pub fn Breakfast.start(self) -> Int { @day * 24 * 60 + @minute }

// This uses neither `start` nor `sitting`, so that a slip in those can't change the rule as well.
spec fn is_under_way(breakfast: Breakfast, moment: Int) -> Bool {
  0 <= moment - (breakfast.day * 1440 + breakfast.minute) < 20
}

// Whether both can't be served, since they'd need the same person or the same stool at once.
pub fn clash(a: Breakfast, b: Breakfast) -> Bool {
  overlap = a.start() < b.start() + sitting and b.start() < a.start() + sitting
  overlap and (a.customer == b.customer or (a.seat == b.seat and a.seat != :hatch))
}

// A breakfast's position in the ledger is its id.
pub type Ledger { pub readonly breakfasts: List<Breakfast> }
  claim every later in 0..@breakfasts.size {
    every earlier in 0..later {
      @breakfasts[earlier].start() <= @breakfasts[later].start()
        and not clash(@breakfasts[earlier], @breakfasts[later])
    }
  }

pub fn Ledger.new() -> Ledger { Ledger { breakfasts: [] } }

// Returns false if the breakfast is out of order, or clashes with one that's recorded.
pub fn Ledger.record(edit self, breakfast: Breakfast) -> Bool {
  claim result == every other in old @breakfasts {
    other.start() <= breakfast.start() and not clash(other, breakfast)
  }

  claim if result {
    @breakfasts == old @breakfasts + [breakfast]
  } else {
    identical(self, old self)
  }

  // The ledger is in order, so only its last few lines can still be eating.
  for id in reverse 0..@breakfasts.size {
    other = @breakfasts[id]
    if other.start() + sitting <= breakfast.start() { break }
    if other.start() > breakfast.start() or clash(other, breakfast) { return false }
  }

  @breakfasts.push(breakfast)
  true
}

// Look along the counter at any minute: nobody is there twice, and no stool has two people on it.
pub proof fn nobody_sits_twice(ledger: Ledger, moment: Int, first: Size, second: Size) {
  require first < ledger.breakfasts.size and second < ledger.breakfasts.size and first != second
  require is_under_way(ledger.breakfasts[first], moment)
  require is_under_way(ledger.breakfasts[second], moment)
  claim ledger.breakfasts[first].customer != ledger.breakfasts[second].customer
  claim ledger.breakfasts[first].seat != ledger.breakfasts[second].seat
    or ledger.breakfasts[first].seat == :hatch
}

// The ids of one customer's breakfasts, oldest first.
pub fn Ledger.mornings_of(self, customer: Size) -> List<Size> {
  claim every id in result {
    id < @breakfasts.size and @breakfasts[id].customer == customer
  }

  claim every id in 0..@breakfasts.size {
    if @breakfasts[id].customer == customer { result.has(id) }
  }

  claim every at in 1..result.size { result[at - 1] < result[at] }

  var ids = List<Size>()
  for id, breakfast in @breakfasts {
    if breakfast.customer == customer { ids.push(id) }
  }

  ids
}

// The ids of the orders that nobody collected, oldest first.
pub fn Ledger.uncollected(self) -> List<Size> {
  claim every id in result { id < @breakfasts.size and not @breakfasts[id].is_collected }
  claim every id in 0..@breakfasts.size { @breakfasts[id].is_collected or result.has(id) }
  claim every at in 1..result.size { result[at - 1] < result[at] }

  var ids = List<Size>()
  for id, breakfast in @breakfasts {
    if not breakfast.is_collected { ids.push(id) }
  }

  ids
}
