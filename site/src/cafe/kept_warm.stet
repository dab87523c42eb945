// Finding the weeks when she kept making an order anyway.
import ./ledger { Ledger }
import ./menu { Order }

// Some orders that one customer left, one after another.
pub data Group { customer: Size, mornings: List<Size> } where mornings.size > 0

// One or two were just forgotten. With more, she kept making the order anyway.
pub type Stretch = Group where it.mornings.size >= 3

// What she made, with another entry each time that it changed.
pub fn Group.orders(self, ledger: Ledger) -> List<Order> {
  require @mornings.all(id => id < ledger.breakfasts.size)

  // Every slip's order is named, and nothing else is.
  claim every id in @mornings { result.has(ledger.breakfasts[id].order) }
  claim every order in result {
    any id in @mornings { ledger.breakfasts[id].order == order }
  }

  claim every at in 1..result.size { result[at - 1] != result[at] }

  var made = List<Order>()
  for id in @mornings {
    order = ledger.breakfasts[id].order
    if made.last() != order { made.push(order) }
  }

  made
}

spec fn was_left_by(ledger: Ledger, id: Size, customer: Size) -> Bool {
  id < ledger.breakfasts.size
    and ledger.breakfasts[id].customer == customer
    and not ledger.breakfasts[id].is_collected
}

spec fn day_of(ledger: Ledger, id: Size) -> Int { ledger.breakfasts.get(id)?.day else 0 }

// They're one customer's uncollected orders, oldest first, and each is within a week of the last.
spec fn is_unbroken(ledger: Ledger, group: Group) -> Bool {
  ids = group.mornings
  every id in ids { was_left_by(ledger, id, group.customer) } and every at in 1..ids.size {
    ids[at - 1] < ids[at] and day_of(ledger, ids[at]) - day_of(ledger, ids[at - 1]) <= 7
  }
}

spec fn is_over_a_week_before(ledger: Ledger, earlier: Group, later: Group) -> Bool {
  every a in earlier.mornings {
    every b in later.mornings { day_of(ledger, b) - day_of(ledger, a) > 7 }
  }
}

// The oldest is first, and over a week parts any two of one customer's. So no order is in two.
spec fn are_apart(ledger: Ledger, all: [Group]) -> Bool {
  every later in 0..all.size {
    every earlier in 0..later {
      all[earlier].mornings[0] < all[later].mornings[0]
        and (all[earlier].customer != all[later].customer
          or is_over_a_week_before(ledger, all[earlier], all[later]))
    }
  }
}

// Whether one customer left both orders, the second within a week after the first.
spec fn is_followed_by(ledger: Ledger, first: Size, second: Size) -> Bool {
  first < second < ledger.breakfasts.size
    and was_left_by(ledger, first, ledger.breakfasts[second].customer)
    and not ledger.breakfasts[second].is_collected
    and day_of(ledger, second) - day_of(ledger, first) <= 7
}

pub fn stretches(ledger: Ledger) -> List<Stretch> {
  claim every stretch in result { stretch.mornings.size >= 3 and is_unbroken(ledger, stretch) }
  claim are_apart(ledger, result)

  // None is cut short at either end, or skips an order.
  claim every stretch in result {
    every a: Size {
      every b: Size {
        if is_followed_by(ledger, a, b) { stretch.mornings.has(a) == stretch.mornings.has(b) }
      }
    }
  }

  // Three in a row are never passed off as forgotten.
  claim every a: Size {
    every b: Size {
      every c: Size {
        if is_followed_by(ledger, a, b) and is_followed_by(ledger, b, c) {
          any stretch in result { stretch.mornings.has(b) }
        }
      }
    }
  }

  groups(ledger).filter_map(group => Stretch.of(group))
}

// The uncollected orders that are in no stretch.
pub fn forgotten(ledger: Ledger) -> List<Size> {
  claim every id, breakfast in ledger.breakfasts {
    result.has(id)
      == (not breakfast.is_collected
        and every stretch in stretches(ledger) { not stretch.mornings.has(id) })
  }

  all = stretches(ledger)
  ledger.uncollected().filter(id => not all.any(stretch => stretch.mornings.has(id)))
}

// Groups all the uncollected orders, even those that stand alone.
fn groups(ledger: Ledger) -> List<Group> {
  claim every group in result { is_unbroken(ledger, group) }
  claim are_apart(ledger, result)
  claim every id in 0..ledger.breakfasts.size {
    ledger.breakfasts[id].is_collected or any group in result { group.mornings.has(id) }
  }

  var found = List<Group>()
  ids = ledger.uncollected()
  for done, id in ids {
    invariant every group in found { is_unbroken(ledger, group) }
    invariant every group in found {
      every other in group.mornings { done > 0 and other <= ids[done - 1] }
    }

    invariant every group in found {
      every other in group.mornings { other <= group.mornings[group.mornings.size - 1] }
    }

    invariant are_apart(ledger, found)
    invariant every other in ids[..done] {
      any group in found { group.mornings.has(other) }
    }

    prove every other in 0..id { day_of(ledger, other) <= day_of(ledger, id) }
    breakfast = ledger.breakfasts[id]
    ongoing = found.find_where(group => {
      group.customer == breakfast.customer
        and group.mornings.any(other => breakfast.day - ledger.breakfasts[other].day <= 7)
    })

    if ongoing is some(at) {
      found[at].mornings.push(id)
    } else {
      found.push(Group { customer: breakfast.customer, mornings: [id] })
    }
  }

  found
}
