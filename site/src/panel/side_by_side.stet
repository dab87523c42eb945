// Two customers' lives, and the mornings that they shared.
import icons { Icon }
import ../cafe/life { Life }
import ../cafe/menu
import ../cafe/pair { Combination, Serving, TwoLives, combinations }
import ../cafe/telling
import ../cafe/together { own_mornings }
import ../selection
import ../sign/palette { first_color, second_color }
import ../sign/pigment { Color }
import ../world
import ./chart { Chart }
import ./name { Name }
import ./slip { Slip }
import ./story { Chapters, Exceptions }
import ./tray { Tray }

// This back button goes with the pair, so the focus is put on the life's.
fn go_back() {
  selection.pair_with(none)
  Window.focus("back")
}

pub view SideBySide(lives: TwoLives, picked: Size) {
  live is_firsts = world.breakfast(picked).customer == lives.first.customer
  live owner = if @is_firsts { lives.first } else { lives.second }

  <button id="back" class="link back" on.click={go_back()}>
    <Icon name={icons.arrow_left}/>"{world.name_of(@owner.customer)} alone"
  </button>
  <h2 class="sr-only">
    "{world.name_of(lives.first.customer)} & {world.name_of(lives.second.customer)}"
  </h2>
  <Slip
    key={@owner.customer}
    id={picked}
    mornings={@owner.mornings}
    color={if @is_firsts { first_color } else { second_color }}
  />
  <Chart lives={lives}/>
  <Together lives={lives} picked={picked}/>
  <OneOfThem story={lives.first} picked={picked} color={first_color}/>
  <OneOfThem story={lives.second} picked={picked} color={second_color}/>
}

view Together(lives: TwoLives, picked: Size) {
  live rows = combinations(world.cafe.ledger, lives.meetings)

  <h3>"Together"</h3>
  if @rows.is_empty() {
    <p class="nothing">"These two were never in together."</p>
  } else {
    <ol class="rows together">
      for row in @rows key row.meetings[0].own {
        <li><CombinationButton row={row} picked={picked}/></li>
      }
    </ol>
  }
}

view CombinationButton(row: Combination, picked: Size) {
  live first = row.meetings[0]
  live mornings = own_mornings(row.meetings)

  <button
    class="plain"
    aria-current={if row.meetings.any(it => it.own == picked or it.other == picked) { "true" }}
    on.click={selection.turn_to(@first.own)}
  >
    <Had customer={world.breakfast(@first.own).customer} serving={row.own} color={first_color}/>
    <Had
      customer={world.breakfast(@first.other).customer}
      serving={row.other}
      color={second_color}
    />
    <small class="when">
      "{telling.count(@mornings)} · {telling.dates(world.cafe.ledger, @mornings)}"
    </small>
  </button>
}

view Had(customer: Size, serving: Serving, color: Color) {
  <span class="had">
    <span class="words">
      <Name customer={customer} color={color}/>
      " "
      <span class="what">"{menu.describe(serving.order)} at {serving.seat.label}"</span>
    </span>
    <Tray order={serving.order}/>
  </span>
}

view OneOfThem(story: Life, picked: Size, color: Color) {
  <section class="life">
    <hgroup>
      <h3><Name customer={story.customer} color={color}/></h3>
      <p>"{telling.count(story.mornings)} · {telling.dates(world.cafe.ledger, story.mornings)}"</p>
    </hgroup>
    <Chapters story={story} picked={picked} color={color}/>
    if not story.exceptions.is_empty() {
      <h4>"Except"</h4>
      <Exceptions story={story} picked={picked} color={color}/>
    }
  </section>
}
