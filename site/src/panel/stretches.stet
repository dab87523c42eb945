import ../cafe/kept_warm { forgotten, stretches }
import ../cafe/menu
import ../cafe/telling
import ../selection
import ../world
import ./back_button
import ./tray { Tray }

// This is close enough to read the dates, and far enough to see some weeks of them.
const stretch_scale = 90.0

fn visit(id: Size) {
  selection.visit(id, scale: stretch_scale)
  back_button.take_focus()
}

pub view Stretches() {
  live total = world.cafe.ledger.uncollected().size
  live all = stretches(world.cafe.ledger)
  live forgotten_count = forgotten(world.cafe.ledger).size

  <p class="tally">
    "Of the {@total} orders that nobody came for, {@forgotten_count} were just forgotten. "
    "The rest she kept making anyway."
  </p>
  <h3>"Kept warm"</h3>
  <ul class="rows stretches">
    for stretch in @all.sorted_by(it => -it.mornings.size) key stretch.mornings[0] {
      id = stretch.mornings[stretch.mornings.size / 2]
      made = stretch.orders(world.cafe.ledger).map(order => menu.describe(order)).join(", then ")
      <li>
        <button class="plain" on.click={visit(id)}>
          <span class="words">
            <strong>{world.name_of(stretch.customer)}</strong>
            <small>"{telling.count(stretch.mornings)} · {made}"</small>
            <small>{telling.dates(world.cafe.ledger, stretch.mornings)}</small>
          </span>
          <Tray order={world.breakfast(id).order}/>
        </button>
      </li>
    }
  </ul>
}
