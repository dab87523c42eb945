// A customer keeps one habit until a turn of fortune changes it.
import ./calendar { Day, Minute, Weekday }
import ./ledger { Breakfast, Seat }
import ./menu { Order }

pub type Turn =
  | comes(List<Weekday>)
  | orders(Order)
  | moves_to(Seat)
  | is_missed  // They've stopped coming, but she goes on making their order.
  | leaves

pub data Customer {
  name: Text,
  seat: Seat,
  minute: Minute,
  order: Order,
  turns: List<(Day, Turn)>,
  // What they have on certain days in place of the usual, even if they wouldn't otherwise come.
  occasions: Map<Day, Order> = Map(),
}

data Habit { days: List<Weekday> = [], seat: Seat, order: Order, is_collected: Bool = true }

fn Habit.follow(edit self, turn: Turn) {
  claim @order == if turn is :orders(order) { order } else { old @order }
  claim @seat == if turn is :moves_to(seat) { seat } else { old @seat }
  claim match turn {
    :comes(days) => @days == days
    :leaves => @days.is_empty()
    else => @days == old @days
  }

  claim @is_collected == (turn is :comes(_) or (old @is_collected and turn is not :is_missed))

  match turn {
    :comes(days) => {
      @days = days
      @is_collected = true
    }
    :orders(order) => @order = order
    :moves_to(seat) => @seat = seat
    :is_missed => @is_collected = false
    :leaves => @days = []
  }
}

// Every breakfast that the customer would have, if the café were always open and their seat free.
pub fn wishes(customer: Customer, id: Size) -> List<Breakfast> {
  claim every wish in result { wish.customer == id and wish.minute == customer.minute }
  claim every at in 1..result.size { result[at - 1].day < result[at].day }

  var habit = Habit { seat: customer.seat, order: customer.order }
  var ahead = customer.turns.sorted_by(turn => turn.0).reversed()
  var wanted = List<Breakfast>()
  (first, end) = active_days(customer)
  for day in first..end {
    while ahead.last()?.0 == day { habit.follow(ahead.remove(ahead.size - 1).1) }
    usual = Breakfast {
      customer: id,
      day,
      minute: customer.minute,
      seat: habit.seat,
      order: copy habit.order,
    }

    if customer.occasions.get(day) is some(order) {
      wanted.push(Breakfast { ..usual, order })
    } else if habit.days.has(calendar.weekday_of(day)) {
      wanted.push(Breakfast { ..usual, is_collected: habit.is_collected })
    }
  }

  wanted
}

// The first day on which they might come, and the day after the last. Most customers are in town
// for under a week, so this saves going through thirty years for each.
fn active_days(customer: Customer) -> (Int, Int) {
  days = customer.turns.map(turn => turn.0) + customer.occasions.keys()
  first = days.min() else return (0, 0)
  last = days.max() else first
  has_left = customer.turns.last_where(turn => turn.0 == last) is some((_, :leaves))
  (first, if has_left { last + 1 } else { calendar.day_count })
}
