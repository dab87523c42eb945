// Thirty years of the café, worked out afresh from one seed whenever the page opens.
import random { Rng }
import ../noise { noise }
import ./calendar { Day, on }
import ./cast
import ./familiar
import ./habits { Customer }
import ./ledger { Breakfast, Ledger, Seat }
import ./menu { Order }
import ./names
import ./townsfolk

pub const breakfast_count = 100_000

const seed = 1997
const stool_share = 9_300
const hatch_share = breakfast_count - 8 * stool_share

// The flood and the lockdown, each from the first day shut to the day that she opened again.
const closures: [(Day, Day); _] = [
  (on("2004-10-28"), on("2004-11-22")),
  (on("2020-03-23"), on("2020-07-04")),
]

// A breakfast's `customer` is a position in `names`, which begins with the cast. Those are full
// names, and `counter_names` has what she calls the same people.
pub data History { names: List<Text>, counter_names: List<Text>, ledger: Ledger }

// Everyone who will come, and what's wanted on each day, before anyone has been seated.
type Bookings {
  names: List<Text>,
  by_day: List<List<Breakfast>>,
  room_left: List<Int>,
  yearly_counts: List<List<Int>>,
}

pub fn thirty_years() -> History {
  var rng = random.new(seed)
  var bookings = Bookings {
    names: [],
    by_day: List.filled(calendar.day_count, List<Breakfast>()),
    room_left: Seat.all.map(seat => share_of(seat)),
    yearly_counts: Seat.all.map(_ => List.filled(30, 0)),
  }

  for regular in cast.regulars() { bookings.admit(regular) }
  for seat in Seat.all { bookings.fill(edit rng, seat) }

  var ledger = Ledger()
  for wishes in bookings.by_day {
    for breakfast in serve(wishes) {
      if not ledger.record(breakfast) { panic("the morning was seated wrongly") }
    }
  }

  counter_names = familiar.counter_names(bookings.names, ledger)
  History { names: bookings.names, counter_names, ledger }
}

fn share_of(seat: Seat) -> Int {
  if seat == :hatch { hatch_share } else { stool_share }
}

fn is_open(day: Day) -> Bool { not closures.any(((from, until)) => from <= day < until) }

// Books all of a customer's mornings, or none if their seat hasn't that many left.
fn Bookings.admit(edit self, customer: Customer) {
  wishes = habits.wishes(customer, @names.size).filter(wish => is_open(wish.day))
  if wishes.is_empty() or wishes.size > @room_left[Int(customer.seat)] { return }
  @names.push(customer.name)
  for wish in take wishes {
    @room_left[Int(wish.seat)] -= 1
    @yearly_counts[Int(wish.seat)][wish.day * 30 / calendar.day_count] += 1
    @by_day[wish.day].push(wish)
  }
}

// Regulars take most of a seat's share, and visitors make it up exactly.
fn Bookings.fill(edit self, edit rng: Rng, seat: Seat) {
  while @room_left[Int(seat)] > share_of(seat) / 9 {
    @admit(townsfolk.regular(edit rng, names.name(@names.size), seat, @quietest_time(seat)))
  }

  while @room_left[Int(seat)] > 0 {
    @admit(townsfolk.visitor(edit rng, names.name(@names.size), seat))
  }
}

// The middle of a seat's quietest year. Newcomers are sent there, or some years would be only a row
// or two of dabs.
fn Bookings.quietest_time(self, seat: Seat) -> Day {
  counts = @yearly_counts[Int(seat)]
  year = counts.find_where(count => count == counts.min()) else panic("there are thirty years")
  year * 365 + 182
}

spec fn request(breakfast: Breakfast) -> (Size, Day, Order) {
  (breakfast.customer, breakfast.day, breakfast.order)
}

// One morning's breakfasts, in order of time. Those who were booked first get the seat they want.
fn serve(wishes: [Breakfast]) -> List<Breakfast> {
  // Whoever has to move along, everyone is served once, on their day, with what they ordered.
  claim is_permutation(result.map(it => request(it)), wishes.map(it => request(it)))
  claim every at in 1..result.size { result[at - 1].minute <= result[at].minute }

  var served = List<Breakfast>()
  for at, wish in wishes {
    invariant served.map(it => request(it)) == wishes[..at].map(it => request(it))

    var breakfast = as_it_happened(wish)
    while served.any(other => other.seat != :hatch and ledger.clash(other, breakfast)) {
      // They try each stool further along, and after the last comes the hatch.
      breakfast.seat = Seat.all[(Int(breakfast.seat) + 1) % Seat.all.size]
      if breakfast.seat == :hatch { break }
    }

    served.push(breakfast)
  }

  served.sort_by(breakfast => breakfast.minute)
  served
}

// People are a few minutes late, and now and then a boat sails without its order.
fn as_it_happened(wish: Breakfast) -> Breakfast {
  claim request(result) == request(wish) and result.seat == wish.seat
  claim wish.minute <= result.minute <= wish.minute + 7

  // A missed customer never turns up, and only an order at the hatch is ever forgotten.
  claim result.is_collected == wish.is_collected or (wish.is_collected and wish.seat == :hatch)

  key = wish.customer * calendar.day_count + wish.day
  delay = (noise(key, 1) * 8.0).to_int_clamped(0, 7)
  is_forgotten = wish.seat == :hatch and wish.customer >= cast.size and noise(key, 2) < 0.002
  Breakfast {
    ..wish,
    minute: wish.minute + delay,
    is_collected: wish.is_collected and not is_forgotten,
  }
}
