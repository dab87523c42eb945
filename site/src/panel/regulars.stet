import ../cafe/cast
import ../cafe/life { life_of }
import ../cafe/telling
import ../selection
import ../world
import ./back_button
import ./search { Search }
import ./tray { Tray }

pub view Regulars() {
  <Search
    label="Find a customer"
    hint="Find one of {world.cafe.names.size.with_commas()} customers"
    no_match="Nobody of that name has been in."
    on.pick={introduce(value)}
  >
    view detail(customer) { {summary(world.cafe.ledger.mornings_of(customer))} }
  </Search>
  <h3>"Some regulars"</h3>
  <ul class="rows regulars">
    for customer in 0..cast.size { <li><Regular customer={customer}/></li> }
  </ul>
}

view Regular(customer: Size) {
  live story = life_of(world.cafe.ledger, customer)

  <button class="plain" on.click={introduce(customer)}>
    <span class="words">
      <strong>{world.name_of(customer)}</strong>
      <small>{summary(@story.mornings)}</small>
    </span>
    <Tray order={@story.usual()}/>
  </button>
}

fn introduce(customer: Size) {
  selection.introduce(customer)
  back_button.take_focus()
}

fn summary(mornings: [Size]) -> Text {
  "{telling.count(mornings)} · {telling.years(world.cafe.ledger, mornings)}"
}
