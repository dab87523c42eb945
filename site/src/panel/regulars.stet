import text_search
import widgets/combobox
import ../cafe/cast
import ../cafe/life { life_of }
import ../cafe/telling
import ../selection
import ../world
import ./tray { Tray }

const most_suggestions = 8

pub view Regulars() {
  <Search/>
  <h3>"Some regulars"</h3>
  <ul class="rows regulars">
    for customer in 0..cast.size { <li><Regular customer={customer}/></li> }
  </ul>
}

view Regular(customer: Size) {
  live story = life_of(world.cafe.ledger, customer)

  <button class="plain" on.click={introduce(customer)}>
    <span class="words">
      <strong>{world.name_of(customer)}</strong>
      <small>{summary(@story.mornings)}</small>
    </span>
    <Tray order={@story.usual()}/>
  </button>
}

// The list goes when someone is picked, so the focus has to be put somewhere.
fn introduce(customer: Size) {
  selection.introduce(customer)
  Window.focus("back")
}

fn summary(mornings: [Size]) -> Text {
  "{telling.count(mornings)} · {telling.years(world.cafe.ledger, mornings)}"
}

view Search() {
  var query = ""
  live matches = customers_named(@query)

  <combobox.Combobox
    aria-label="Find a customer"
    placeholder="Find one of {world.cafe.names.size.with_commas()} customers"
    mode={:auto_highlight}
    no_options="Nobody of that name has been in."
    text={@query}
    options={@matches}
    on.input={@query = value}
    on.pick={introduce(value)}
  >
    view row(customer) {
      "{world.name_of(customer)} " <small>{summary(world.cafe.ledger.mornings_of(customer))}</small>
    }
  </combobox.Combobox>
}

fn customers_named(query: Str) -> List<Size> {
  wanted = query.words().list().join(" ")
  var found = List<Size>()
  for customer, name in world.cafe.names {
    if text_search.contains(name, wanted) { found.push(customer) }
    if found.size == most_suggestions { break }
  }

  found
}
