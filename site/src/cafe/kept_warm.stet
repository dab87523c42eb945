// Finding the weeks when she kept making an order anyway.
import ./ledger { Ledger }
import ./menu { Order }

// A stretch in which she kept making an order that nobody came for.
pub data Vigil { customer: Size, mornings: List<Size> } where mornings.size > 0

// What she made, with another entry each time that it changed.
pub fn Vigil.orders(self, ledger: Ledger) -> List<Order> {
  require @mornings.all(id => id < ledger.breakfasts.size)

  // Every slip's order is named, and nothing else is.
  claim every id in @mornings { result.has(ledger.breakfasts[id].order) }
  claim every order in result {
    any id in @mornings { ledger.breakfasts[id].order == order }
  }

  claim every at in 1..result.size { result[at - 1] != result[at] }

  var made = List<Order>()
  for id in @mornings {
    order = ledger.breakfasts[id].order
    if made.last() != order { made.push(order) }
  }

  made
}

spec fn was_left_by(ledger: Ledger, id: Size, customer: Size) -> Bool {
  id < ledger.breakfasts.size
    and ledger.breakfasts[id].customer == customer
    and not ledger.breakfasts[id].is_collected
}

spec fn day_of(ledger: Ledger, id: Size) -> Int { ledger.breakfasts.get(id)?.day else 0 }

// They're one customer's uncollected orders, oldest first, and each is within a week of the last.
spec fn is_unbroken(ledger: Ledger, vigil: Vigil) -> Bool {
  ids = vigil.mornings
  every id in ids { was_left_by(ledger, id, vigil.customer) } and every at in 1..ids.size {
    ids[at - 1] < ids[at] and day_of(ledger, ids[at]) - day_of(ledger, ids[at - 1]) <= 7
  }
}

spec fn is_over_a_week_before(ledger: Ledger, earlier: Vigil, later: Vigil) -> Bool {
  every a in earlier.mornings {
    every b in later.mornings { day_of(ledger, b) - day_of(ledger, a) > 7 }
  }
}

// The oldest is first, and over a week parts any two of one customer's. So no order is in two.
spec fn are_apart(ledger: Ledger, all: [Vigil]) -> Bool {
  every later in 0..all.size {
    every earlier in 0..later {
      all[earlier].mornings[0] < all[later].mornings[0]
        and (all[earlier].customer != all[later].customer
          or is_over_a_week_before(ledger, all[earlier], all[later]))
    }
  }
}

// Whether one customer left both orders, the second within a week after the first.
spec fn is_followed_by(ledger: Ledger, first: Size, second: Size) -> Bool {
  first < second < ledger.breakfasts.size
    and was_left_by(ledger, first, ledger.breakfasts[second].customer)
    and not ledger.breakfasts[second].is_collected
    and day_of(ledger, second) - day_of(ledger, first) <= 7
}

pub fn vigils(ledger: Ledger) -> List<Vigil> {
  claim every vigil in result { vigil.mornings.size >= 3 and is_unbroken(ledger, vigil) }
  claim are_apart(ledger, result)

  // None is cut short at either end, or skips an order.
  claim every vigil in result {
    every a: Size {
      every b: Size {
        if is_followed_by(ledger, a, b) { vigil.mornings.has(a) == vigil.mornings.has(b) }
      }
    }
  }

  // Three in a row are never passed off as forgotten.
  claim every a: Size {
    every b: Size {
      every c: Size {
        if is_followed_by(ledger, a, b) and is_followed_by(ledger, b, c) {
          any vigil in result { vigil.mornings.has(b) }
        }
      }
    }
  }

  stretches(ledger).filter(vigil => vigil.mornings.size >= 3)
}

// The uncollected orders that are in no vigil.
pub fn forgotten(ledger: Ledger) -> List<Size> {
  claim every id, breakfast in ledger.breakfasts {
    result.has(id)
      == (not breakfast.is_collected
        and every vigil in vigils(ledger) { not vigil.mornings.has(id) })
  }

  all = vigils(ledger)
  ledger.uncollected().filter(id => not all.any(vigil => vigil.mornings.has(id)))
}

// Groups all the uncollected orders, even those that stand alone.
fn stretches(ledger: Ledger) -> List<Vigil> {
  claim every vigil in result { is_unbroken(ledger, vigil) }
  claim are_apart(ledger, result)
  claim every id in 0..ledger.breakfasts.size {
    ledger.breakfasts[id].is_collected or any vigil in result { vigil.mornings.has(id) }
  }

  var found = List<Vigil>()
  ids = ledger.uncollected()
  for done, id in ids {
    invariant every vigil in found { is_unbroken(ledger, vigil) }
    invariant every vigil in found {
      every other in vigil.mornings { done > 0 and other <= ids[done - 1] }
    }

    invariant every vigil in found {
      every other in vigil.mornings { other <= vigil.mornings[vigil.mornings.size - 1] }
    }

    invariant are_apart(ledger, found)
    invariant every other in ids[..done] {
      any vigil in found { vigil.mornings.has(other) }
    }

    prove every other in 0..id { day_of(ledger, other) <= day_of(ledger, id) }
    breakfast = ledger.breakfasts[id]
    ongoing = found.find_where(vigil => {
      vigil.customer == breakfast.customer
        and vigil.mornings.any(other => breakfast.day - ledger.breakfasts[other].day <= 7)
    })

    if ongoing is some(at) {
      found[at].mornings.push(id)
    } else {
      found.push(Vigil { customer: breakfast.customer, mornings: [id] })
    }
  }

  found
}
