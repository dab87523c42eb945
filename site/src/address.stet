// The address has the number of the picked breakfast, so that it can be sent to a friend. For a
// pair, it also has the number of the other person's first.
import router
import ./cafe/history { breakfast_count }
import ./cafe/pair { first_breakfast }
import ./choice
import ./selection
import ./world

fn linked(name: Str) -> Size? {
  number = try (try router.query(name)).to_int()
  if 1 <= number <= breakfast_count { number - 1 } else { none }
}

task open_link {
  selection.pick(linked("breakfast"))
  selection.pair_with(linked("with").map(id => world.breakfast(id).customer))
}

// Browsers limit how often an address can change, so this waits for the slider to come to rest.
task keep_address {
  restart on choice.picked, selection.partner

  await sleep(300ms)
  theirs = selection.partner.map(who => "{first_breakfast(world.cafe.ledger, who) + 1}")
  if choice.picked == linked("breakfast") and theirs == router.query("with") { return }
  match (choice.picked, theirs) {
    (some(id), some(number)) => router.replace("/?breakfast={id + 1}&with={number}")
    (some(id), none) => router.replace("/?breakfast={id + 1}")
    (none, _) => router.replace("/")
  }
}
