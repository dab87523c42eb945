import icons { Icon }
import ../cafe/calendar
import ../cafe/menu { Order }
import ../cafe/pair { Role }
import ../cafe/together { company }
import ../selection
import ../viewpoint
import ../world
import ./back_button
import ./name { Name }
import ./tray { Tray }

const widest_date = "Wednesday 30 September 2000"

// The slip for one breakfast, with a way to leaf through the rest of that customer's `mornings`.
// In a pair, it says whose it is.
pub view Slip(id: Size, mornings: [Size], role: Role) {
  live breakfast = world.breakfast(id)
  live place: Int = mornings.find(id) else panic("it's one of their mornings")

  // Unseen spares keep room for whatever leafing may bring, so that the slider holds still.
  live orders = Set.of(mornings.map(it => world.breakfast(it).order)).keys()
  live busiest = mornings.max_by(it => length_of_company(it)) else panic("they came at least once")

  fn leaf_to(wanted: Int) {
    selection.turn_to(mornings.get(wanted) else return)

    // At either end, the button that led there is disabled, and can't keep the focus.
    if wanted == 0 or wanted == mornings.size - 1 { Window.focus("mornings") }
  }

  <section class="slip" aria-label="This breakfast">
    <p class="serial">
      <span>"No. {(id + 1).with_commas()}"</span>
      <span>"{calendar.clock_time(@breakfast.minute)} · {@breakfast.seat.label}"</span>
    </p>
    <div class="steady">
      <div class="served" role="status">
        <Served
          customer={@breakfast.customer}
          role={role}
          order={@breakfast.order}
          date={calendar.long_date(@breakfast.day)}
        />
        if not @breakfast.is_collected { <p class="stamp">"Never collected"</p> }
      </div>
      for at, order in @orders key at {
        <div class="served spare">
          <Served customer={@breakfast.customer} role={role} order={order} date={widest_date}/>
        </div>
      }
    </div>
    <div class="leaf">
      <button
        class="icon"
        aria-label="The morning before"
        disabled={@place == 0}
        on.click={leaf_to(@place - 1)}
      >
        <Icon name={icons.chevron_left}/>
      </button>
      <input
        id="mornings"
        type="range"
        aria-label="Their mornings"
        aria-valuetext={calendar.long_date(@breakfast.day)}
        min="0"
        max={mornings.size - 1}
        value={@place}
        on.input={leaf_to(value)}
      />
      <button
        class="icon"
        aria-label="The morning after"
        disabled={@place == mornings.size - 1}
        on.click={leaf_to(@place + 1)}
      >
        <Icon name={icons.chevron_right}/>
      </button>
      <button
        class="primary"
        on.click={
          if viewpoint.camera.shows_plates() { viewpoint.show_all() } else { selection.visit(id) }
        }
      >
        if viewpoint.camera.shows_plates() { "See the sign" } else { "See the plate" }
      </button>
    </div>
    <div class="steady">
      <Company id={id}/>
      <Company id={@busiest} is_spare={true}/>
    </div>
  </section>
}

view Served(customer: Size, role: Role, order: Order, date: Str) {
  <div>
    if role is :in_pair(side) {
      <p class="whose"><Name customer={customer} side={side}/></p>
    }
    <p class="order">{menu.describe(order)}</p>
    <p>{date}</p>
  </div>
  <Tray order={order}/>
}

// About how long "Also in" is, in letters. The gap before a name is as wide as two.
fn length_of_company(id: Size) -> Int {
  others = company(world.cafe.ledger, id)
  others.sum(other => 2 + world.counter_name_of(world.breakfast(other).customer).size)
}

fn follow(other: Size) {
  selection.turn_to(other)
  back_button.take_focus()
}

view Company(id: Size, is_spare: Bool = false) {
  live others = company(world.cafe.ledger, id)

  <p class="company" class.spare={is_spare}>
    if @others.is_empty() { "Nobody else was in." } else { "Also in:" }
    for other in @others {
      <button class="link" disabled={is_spare} on.click={follow(other)}>
        {world.counter_name_of(world.breakfast(other).customer)}
      </button>
    }
  </p>
}
