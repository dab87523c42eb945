// Reading a life back out of the ledger. Nothing here knows the stories, only the orders.
import ./kept_warm { forgotten }
import ./ledger { Breakfast, Ledger, Seat }
import ./menu { Order }

// An absence of more days than this ends a chapter. It's over a year, for those who come yearly.
const longest_pause = 400

// A new seat begins a chapter once it's been taken this many times running.
const settling_in = 8

// A chapter or an exception: some mornings that were alike, as ids in the ledger. `settled_at` is
// where they mostly sat as it began, and only serves to notice a move. For where they really sat,
// see seating.stet.
pub data Row { order: Order, settled_at: Seat, is_collected: Bool, mornings: List<Size> }
  where mornings.size > 0

pub fn Row.first(self) -> Size { @mornings[0] }
pub fn Row.last(self) -> Size { @mornings[@mornings.size - 1] }

fn Row.is_like(self, breakfast: Breakfast) -> Bool {
  @order == breakfast.order and @is_collected == breakfast.is_collected
}

// The chapters follow one another. The exceptions are single mornings that interrupted one, such as
// birthdays, and any orders that were just forgotten. Those that are alike are kept together.
pub data Life {
  customer: Size,
  mornings: List<Size>,
  chapters: List<Row> = [],
  exceptions: List<Row> = [],
}

// The mornings that its rows hold, with any repeats.
pub spec fn Life.told(self) -> [Size] {
  @chapters.flat_map(row => row.mornings) + @exceptions.flat_map(row => row.mornings)
}

// Each of the row's mornings had that order and that fate, and the oldest is first.
pub spec fn describes_its_mornings(ledger: Ledger, row: Row) -> Bool {
  every at, id in row.mornings {
    id < ledger.breakfasts.size
      and ledger.breakfasts[id].order == row.order
      and ledger.breakfasts[id].is_collected == row.is_collected
      and (at == 0 or row.mornings[at - 1] < id)
  }
}

spec fn follow_in_turn(chapters: [Row]) -> Bool {
  every at in 1..chapters.size { chapters[at - 1].last() < chapters[at].first() }
}

pub fn life_of(ledger: Ledger, customer: Size) -> Life {
  claim never panics
  claim result.customer == customer and result.mornings == ledger.mornings_of(customer)

  // The rows hold each of the customer's mornings once, and no others.
  claim is_permutation(result.told(), result.mornings)
  claim every row in result.chapters { describes_its_mornings(ledger, row) }
  claim every row in result.exceptions { describes_its_mornings(ledger, row) }

  // An order that was just forgotten is nobody's usual.
  claim every chapter in result.chapters {
    every id in chapter.mornings { not forgotten(ledger).has(id) }
  }

  // The chapters begin with the first morning that wasn't, and each ends before the next begins.
  claim result.chapters.first()?.first()
    == result.mornings.first_where(id => not forgotten(ledger).has(id))
  claim follow_in_turn(result.chapters)

  mornings = ledger.mornings_of(customer)
  breakfasts = mornings.map(id => ledger.breakfasts[id])

  // Looking for these goes through the whole ledger, and few customers have any.
  has_left_any = breakfasts.any(it => not it.is_collected)
  forgotten_ids: List<Size> = if has_left_any { forgotten(ledger) } else { [] }
  var life = Life { customer, mornings }, last_day = 0
  for at, id in mornings {
    invariant is_permutation(life.told(), mornings[..at])
    invariant are_true_up_to(ledger, life.chapters, if at == 0 { -1 } else { mornings[at - 1] })
    invariant are_true_up_to(ledger, life.exceptions, if at == 0 { -1 } else { mornings[at - 1] })
    invariant life.chapters.first()?.first()
      == mornings[..at].first_where(it => not forgotten_ids.has(it))
    invariant every chapter in life.chapters {
      every it in chapter.mornings { not forgotten_ids.has(it) }
    }

    invariant follow_in_turn(life.chapters)

    ahead = breakfasts[at..min(at + settling_in, breakfasts.size)]
    is_forgotten = forgotten_ids.has(id)
    place = life.place_for(ahead, ahead[0].day - last_day, is_forgotten)
    life.add(id, ahead, place, proof_only(ledger))

    // A forgotten order doesn't end an absence.
    if not is_forgotten { last_day = ahead[0].day }
  }

  life
}

// Whichever breakfast you look for, it's in its own customer's rows once, and in nobody else's.
pub proof fn each_morning_is_told_once(ledger: Ledger, customer: Size, id: Size) {
  require id < ledger.breakfasts.size
  claim life_of(ledger, customer).told().count_of(id)
    == if ledger.breakfasts[id].customer == customer { 1 } else { 0 }

  life = life_of(ledger, customer)
  permutation_count_of(life.told(), life.mornings, id)
  rising_ids_have_no_repeats(life.mornings, id)
}

proof fn rising_ids_have_no_repeats(ids: [Size], id: Size) {
  require every at in 1..ids.size { ids[at - 1] < ids[at] }
  claim ids.count_of(id) == if ids.has(id) { 1 } else { 0 }
}

spec fn are_true_up_to(ledger: Ledger, rows: [Row], latest: Int) -> Bool {
  every row in rows { describes_its_mornings(ledger, row) and row.last() <= latest }
}

type Place = new_chapter | latest_chapter | exception

// Where a morning goes. `ahead` is its breakfast, and then the customer's next few. `pause` is how
// many days they were away.
fn Life.place_for(self, ahead: [Breakfast], pause: Int, is_forgotten: Bool) -> Place {
  if is_forgotten { return :exception }
  latest = @chapters.last() else return :new_chapter
  if pause > longest_pause or has_moved(latest, ahead) { return :new_chapter }
  if latest.is_like(ahead[0]) { return :latest_chapter }
  if ahead.size >= 2 and latest.is_like(ahead[1]) { :exception } else { :new_chapter }
}

// `ahead` begins with the breakfast that has this id. The ledger is only there for the claims.
fn Life.add(edit self, id: Size, ahead: [Breakfast], place: Place, ledger: ProofOnly<Ledger>) {
  proved require ahead.size > 0 and ledger.breakfasts.get(id) == ahead[0]
  proved require place != :latest_chapter or @chapters.last()?.is_like(ahead[0]) == true
  proved require are_true_up_to(ledger, @chapters, id - 1) and follow_in_turn(@chapters)
  proved require are_true_up_to(ledger, @exceptions, id - 1)
  claim is_permutation(@told(), (old self).told() + [id])
  claim are_true_up_to(ledger, @chapters, id) and follow_in_turn(@chapters)
  claim are_true_up_to(ledger, @exceptions, id)
  claim if place == :exception {
    identical(@chapters, old @chapters)
  } else {
    @chapters.first()?.first() == (old @chapters.first()?.first() else id)
  }

  claim every chapter in @chapters {
    every it in chapter.mornings {
      it == id or any before in old @chapters { before.mornings.has(it) }
    }
  }

  breakfast = ahead[0]
  fresh = Row {
    order: breakfast.order,
    settled_at: commonest_seat(ahead),
    is_collected: breakfast.is_collected,
    mornings: [id],
  }

  latest = @chapters.size - 1
  if place == :new_chapter {
    @chapters.push(fresh)
  } else if place == :latest_chapter {
    @chapters[latest].mornings.push(id)
    proof one_row_grew(old @chapters, @chapters, latest, id)
  } else if @exceptions.find_where(other => other.is_like(breakfast)) is some(found) {
    @exceptions[found].mornings.push(id)
    proof one_row_grew(old @exceptions, @exceptions, found, id)
  } else {
    @exceptions.push(fresh)
  }
}

proof fn one_row_grew(before: [Row], after: [Row], at: Int, id: Size) {
  require 0 <= at < before.size and after.size == before.size
  require identical(after, before.with_item_at(at, after[at]))
  require after[at].mornings == before[at].mornings + [id]
  claim is_permutation(
    after.flat_map(row => row.mornings),
    before.flat_map(row => row.mornings) + [id],
  )

  prove identical(after, before[..at] + [after[at]] + before[at + 1..])

  spec head = before[..at].flat_map(row => row.mornings)
  spec tail = before[at + 1..].flat_map(row => row.mornings)
  prove before.flat_map(row => row.mornings) == head + before[at].mornings + tail
  prove after.flat_map(row => row.mornings) == head + after[at].mornings + tail
}

fn commonest_seat(breakfasts: [Breakfast]) -> Seat {
  Seat.all.max_by(seat => breakfasts.count(it => it.seat == seat)) else panic("there are seats")
}

fn has_moved(chapter: Row, ahead: [Breakfast]) -> Bool {
  seat = ahead[0].seat
  seat != chapter.settled_at and ahead.count(it => it.seat == seat) == settling_in
}

// What they ordered most often.
pub fn Life.usual(self) -> Order {
  orders = @chapters.map(chapter => chapter.order)
  orders.max_by(order => @times_ordered(order)) else panic("every customer has a chapter")
}

fn Life.times_ordered(self, order: Order) -> Int {
  @chapters.sum(chapter => if chapter.order == order { chapter.mornings.size } else { 0 })
}

// The position of the chapter that they were living through at the time of this breakfast. For a
// forgotten order that comes before them all, it's the first.
pub fn Life.chapter_at(self, id: Size) -> Size {
  claim every at, chapter in @chapters {
    if chapter.first() <= id { at <= result }
  }

  claim result == 0 or (result < @chapters.size and @chapters[result].first() <= id)

  @chapters.find_last_where(chapter => chapter.first() <= id) else 0
}

// So on any morning of a chapter, the sign advertises that chapter, and no other.
pub proof fn a_morning_finds_its_own_chapter(ledger: Ledger, customer: Size, at: Size, id: Size) {
  spec life = life_of(ledger, customer)
  claim if at < life.chapters.size and life.chapters[at].mornings.has(id) {
    life.chapter_at(id) == at
  }

  prove every chapter in life.chapters {
    every other in chapter.mornings { chapter.first() <= other <= chapter.last() }
  }

  prove every later in 0..life.chapters.size {
    every earlier in 0..later { life.chapters[earlier].last() < life.chapters[later].first() }
  }
}
