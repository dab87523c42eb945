import icons { Icon }
import ../cafe/calendar
import ../cafe/life
import ../cafe/menu
import ../selection
import ../sign/pigment { Color }
import ../viewpoint
import ../world
import ./name { Name }
import ./tray { Tray }

// The slip for one breakfast, with a way to leaf through the rest of that customer's `mornings`.
// In a pair, it says whose it is, and `color` is theirs.
pub view Ticket(id: Size, mornings: [Size], color: Color? = none) {
  live breakfast = world.breakfast(id)
  live place: Int = mornings.find(id) else panic("it's one of their mornings")

  fn leaf_to(wanted: Int) {
    selection.turn_to(mornings.get(wanted) else return)

    // At either end, the button that led there is disabled, and can't keep the focus.
    if wanted == 0 or wanted == mornings.size - 1 { Window.focus("mornings") }
  }

  <section class="ticket" aria-label="This breakfast">
    <p class="serial">
      <span>"No. {(id + 1).with_commas()}"</span>
      <span>"{calendar.clock_time(@breakfast.minute)} · {@breakfast.seat.label}"</span>
    </p>
    <div class="served" role="status">
      <div>
        if color is some(theirs) {
          <p class="whose"><Name customer={@breakfast.customer} color={theirs}/></p>
        }
        <p class="order">{menu.describe(@breakfast.order)}</p>
        <p>{calendar.long_date(@breakfast.day)}</p>
      </div>
      <Tray order={@breakfast.order}/>
      if not @breakfast.is_collected { <p class="stamp">"Never collected"</p> }
    </div>
    <div class="leaf">
      <button
        class="icon"
        aria-label="The morning before"
        disabled={@place == 0}
        on.click={leaf_to(@place - 1)}
      >
        <Icon name={icons.chevron_left}/>
      </button>
      <input
        id="mornings"
        type="range"
        aria-label="Their mornings"
        aria-valuetext={calendar.long_date(@breakfast.day)}
        min="0"
        max={mornings.size - 1}
        value={@place}
        on.input={leaf_to(value)}
      />
      <button
        class="icon"
        aria-label="The morning after"
        disabled={@place == mornings.size - 1}
        on.click={leaf_to(@place + 1)}
      >
        <Icon name={icons.chevron_right}/>
      </button>
      <button
        class="primary"
        on.click={
          if viewpoint.camera.shows_plates() { viewpoint.show_all() } else { selection.visit(id) }
        }
      >
        if viewpoint.camera.shows_plates() { "See the sign" } else { "See the plate" }
      </button>
    </div>
    <Company id={id}/>
  </section>
}

// The link goes with the life that it's in, so the focus has to be put somewhere.
fn follow(other: Size) {
  selection.turn_to(other)
  Window.focus("back")
}

view Company(id: Size) {
  live others = life.company(world.cafe.ledger, id)

  <p class="company">
    if @others.is_empty() { "Nobody else was in." } else { "Also in:" }
    for other in @others {
      <button class="link" on.click={follow(other)}>
        {world.counter_name_of(world.breakfast(other).customer)}
      </button>
    }
  </p>
}
