// What she calls people across the counter.
import ./ledger { Ledger }

// "The" is nobody's first name.
fn first_name(name: Str) -> Str {
  if name.starts_with("The ") { name } else { name.cut(' ').0 }
}

fn with_initial(name: Str) -> Str { name.first_bytes(first_name(name).size + 2) }

// A name for each of `names`. A plate has only that and a date, so two who were served on the same
// day can't be called the same, or one person would seem to be on two stools.
pub fn counter_names(names: [Text], ledger: Ledger) -> List<Text> {
  ranks = standings(names.size, ledger).map(it => it.rank())
  namesakes = namesakes_on_a_day(names, ledger)
  List.filled_by(names.size, customer => {
    name = names[customer]
    ahead = namesakes[customer].filter(other => ranks[other] < ranks[customer])
    if ahead.is_empty() {
      first_name(name)
    } else if ahead.all(other => with_initial(names[other]) != with_initial(name)) {
      with_initial(name)
    } else {
      name
    }
  })
}

// What she calls two people in one breath, given the full name and the counter name of each. Even
// namesakes who never shared a day can be made a pair.
pub fn told_apart(full: (Str, Str), usual: (Str, Str)) -> (Text, Text) {
  claim if full.0 != full.1 { result.0 != result.1 }
  claim if usual.0 != usual.1 { result.0 == usual.0 and result.1 == usual.1 }

  if usual.0 != usual.1 { return (usual.0, usual.1) }
  (one, other) = (with_initial(full.0), with_initial(full.1))
  if one != other { (one, other) } else { (full.0, full.1) }
}

// How many mornings a customer has, and the id of their first.
pub data Standing { mornings: Size = 0, first: Size = 0 }

// A customer comes sooner for having more mornings, and then for an earlier first breakfast.
pub fn Standing.rank(self) -> (Int, Int) { (-@mornings, @first) }

pub fn standings(customer_count: Size, ledger: Ledger) -> List<Standing> {
  claim result.size == customer_count
  claim every who, standing in result {
    standing.mornings == ledger.breakfasts.count(it => it.customer == who)
      and standing.first == (ledger.breakfasts.find_where(it => it.customer == who) else 0)
  }

  var all = List.filled(customer_count, Standing {})
  for id, breakfast in ledger.breakfasts {
    edit standing = all[breakfast.customer]
    if standing.mornings == 0 { standing.first = id }
    standing.mornings += 1
  }

  all
}

// For each customer, the others of their first name who were ever served on a day that they were.
fn namesakes_on_a_day(names: [Text], ledger: Ledger) -> List<List<Size>> {
  first_names = names.map(name => first_name(name))
  var found = List.filled(names.size, List<Size>())
  for id, breakfast in ledger.breakfasts {
    for earlier in reverse ledger.breakfasts[..id] {
      if earlier.day != breakfast.day { break }
      (one, other) = (breakfast.customer, earlier.customer)
      if first_names[one] == first_names[other] and not found[one].has(other) {
        found[one].push(other)
        found[other].push(one)
      }
    }
  }

  found
}
