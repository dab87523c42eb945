// Two customers' lives, and the mornings that they shared.
import ../cafe/menu
import ../cafe/pair { Combination, Serving, Side, TwoLives, combinations }
import ../cafe/telling
import ../cafe/together { own_mornings }
import ../selection
import ../world
import ./back_button { BackButton }
import ./chart { Chart }
import ./life_parts { Heading, Rows }
import ./name { Name }
import ./slip { Slip }
import ./tray { Tray }

fn go_back() {
  selection.pair_with(none)
  back_button.take_focus()
}

pub view SideBySide(lives: TwoLives, picked: Size) {
  live is_firsts = world.breakfast(picked).customer == lives.first.customer
  live owners_side: Side = if @is_firsts { :first } else { :second }
  live owner = lives.on(@owners_side)

  <BackButton label="{world.name_of(@owner.customer)} alone" on.click={go_back()}/>
  <h2 class="sr-only">
    "{world.name_of(lives.first.customer)} & {world.name_of(lives.second.customer)}"
  </h2>
  <Slip key={@owner.customer} id={picked} mornings={@owner.mornings} role={:in_pair(@owners_side)}/>
  <Chart lives={lives}/>
  <Together lives={lives} picked={picked}/>
  for side in Side.all {
    <section class="life">
      <Heading story={lives.on(side)} role={:in_pair(side)}/>
      <Rows story={lives.on(side)} picked={picked} role={:in_pair(side)}/>
    </section>
  }
}

view Together(lives: TwoLives, picked: Size) {
  live rows = combinations(world.cafe.ledger, lives.meetings)

  <h3>"Together"</h3>
  if @rows.is_empty() {
    <p class="nothing">"These two were never in together."</p>
  } else {
    <ol class="rows together">
      for row in @rows key row.meetings[0].own {
        <li><CombinationButton row={row} picked={picked}/></li>
      }
    </ol>
  }
}

view CombinationButton(row: Combination, picked: Size) {
  live first = row.meetings[0]
  live mornings = own_mornings(row.meetings)

  <button
    class="plain"
    aria-current={if row.meetings.any(it => it.own == picked or it.other == picked) { "true" }}
    on.click={selection.turn_to(@first.own)}
  >
    <Had customer={world.breakfast(@first.own).customer} serving={row.own} side={:first}/>
    <Had customer={world.breakfast(@first.other).customer} serving={row.other} side={:second}/>
    <small class="when">{telling.count_and_dates(world.cafe.ledger, @mornings)}</small>
  </button>
}

view Had(customer: Size, serving: Serving, side: Side) {
  <span class="had">
    <span class="words">
      <Name customer={customer} side={side}/>
      " "
      <span class="what">"{menu.describe(serving.order)} at {serving.seat.label}"</span>
    </span>
    <Tray order={serving.order}/>
  </span>
}
