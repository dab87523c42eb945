// What's been picked, paired or filtered for. Only this file can change these vars, so claims about
// its three functions cover every change. Keep any other code out of it.
import ./cafe/pair { Pair }
import ./world

pub table Filter | label: Str {
  everything     | "Every breakfast"
  uncollected    | "Never collected"
}

// A picked breakfast takes over from the filter, which comes back when it's let go.
pub var picked: Size? = none
pub var paired: Pair? = none
pub var filter = Filter.everything

tested claim if @paired is some(both) {
  @picked is some(id) and [both.first, both.second].has(world.cafe.ledger.breakfasts[id].customer)
}

pub fn set_picked(id: Size?) {
  @picked = id
  if @paired is some(both) and not both.survives(world.cafe.ledger, id) { @paired = none }
}

// Pairs the picked breakfast's customer with this one, or with nobody.
pub fn set_partner(partner: Size?) {
  @paired = if @picked is some(id) and partner is some(other) {
    Pair.of(world.cafe.ledger, world.breakfast(id).customer, other)
  } else {
    none
  }
}

pub fn set_filter(wanted: Filter) { @filter = wanted }
