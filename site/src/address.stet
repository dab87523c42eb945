// The address has the number of the picked breakfast, so that it can be sent to a friend.
import router
import ./cafe/history { breakfast_count }
import ./choice
import ./selection

fn linked_breakfast() -> Size? {
  number = try (try router.query("breakfast")).to_int()
  if 1 <= number <= breakfast_count { number - 1 } else { none }
}

task open_link { selection.pick(linked_breakfast()) }

// Browsers limit how often an address can change, so this waits for the slider to come to rest.
task keep_address {
  restart on choice.picked

  await sleep(300ms)
  if choice.picked == linked_breakfast() { return }
  match choice.picked {
    some(id) => router.replace("/?breakfast={id + 1}")
    none => router.replace("/")
  }
}
