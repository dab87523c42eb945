// The way from one life to a pair.
import icons { Icon }
import ../cafe/telling
import ../cafe/together { Companion, mornings_together, often_in_with, own_mornings }
import ../selection
import ../viewpoint
import ../world
import ./back_button
import ./search { Search }

fn choose(partner: Size) {
  selection.pair_with(partner)
  viewpoint.show_all()
  back_button.take_focus()
}

pub view Companions(customer: Size) {
  live all = often_in_with(world.cafe.ledger, customer)

  <h3>"Often in with"</h3>
  if @all.is_empty() {
    <p class="nothing">"Nobody was in with them on three mornings or more."</p>
  } else {
    <ol class="rows companions">
      for companion in @all key companion.customer {
        <li><CompanionButton companion={companion}/></li>
      }
    </ol>
  }
  <div class="anyone">
    <Search
      label="Find someone else"
      hint="Find anyone to put beside them"
      no_match="Nobody else of that name has been in."
      leaving_out={customer}
      on.pick={choose(value)}
    >
      view detail(other) {
        {telling.together(mornings_together(world.cafe.ledger, customer, other))}
      }
    </Search>
  </div>
}

view CompanionButton(companion: Companion) {
  live mornings = own_mornings(companion.meetings)

  <button class="plain" on.click={choose(companion.customer)}>
    <span class="words">
      <strong>{world.name_of(companion.customer)}</strong>
      <small>{telling.count_and_dates(world.cafe.ledger, @mornings)}</small>
    </span>
    <Icon name={icons.chevron_right}/>
  </button>
}
