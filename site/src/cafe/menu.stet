// What can be ordered, and how an order is said.

pub table Item  | one: Str                | several: Str            | is_drink: Bool {
  coffee        | "a coffee"              | "coffees"               | true
  tea           | "a tea"                 | "teas"                  | true
  cocoa         | "a cocoa"               | "cocoas"                | true
  juice         | "an orange juice"       | "orange juices"         | true
  kipper        | "a kipper"              | "kippers"               | false
  bacon_roll    | "a bacon roll"          | "bacon rolls"           | false
  fry_up        | "a fry-up"              | "fry-ups"               | false
  toast         | "toast"                 | "rounds of toast"       | false
  egg           | "a fried egg"           | "fried eggs"            | false
  porridge      | "porridge"              | "bowls of porridge"     | false
  grapefruit    | "half a grapefruit"     | "grapefruit halves"     | false
  pancake       | "a pancake"             | "pancakes"              | false
  bun           | "a bun"                 | "buns"                  | false
  birthday_bun  | "a bun with a candle"   | "buns with candles"     | false
  small_pancake | "a very small pancake"  | "very small pancakes"   | false
  sausage       | "a sausage for the dog" | "sausages for the dogs" | false
  small_sausage | "a very small sausage"  | "very small sausages"   | false
  crust         | "a crust"               | "crusts"                | false
}

// Like items are listed together, and no more than four things fit on a place mat.
pub type Order = List<Item> where 1 <= it.size <= 4

const number_words: [Str; _] = ["one", "two", "three", "four"]

// Gives "one coffee", or "two coffees and a very small pancake".
pub fn describe(order: Order) -> Text {
  if order is [only] and only.is_drink { return "one {only.name}" }
  var phrases = List<Text>()
  for item in Set.of(order) {
    count = order.count(other => other == item)
    phrases.push(if count == 1 { item.one } else { "{number_words[count - 1]} {item.several}" })
  }

  listed(phrases)
}

// Joins phrases as "a, b and c".
pub fn listed(phrases: [Text]) -> Text {
  if phrases.size < 2 { return phrases.join("") }
  last = phrases.size - 1
  "{phrases[..last].join(", ")} and {phrases[last]}"
}
