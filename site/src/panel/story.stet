// One customer's life, as the ledger has it.
import icons { Icon }
import ../cafe/life { Life, Row }
import ../cafe/menu
import ../cafe/telling
import ../choice
import ../selection
import ../sign/palette
import ../sign/pigment { Color }
import ../world
import ./companions { Companions }
import ./shades { for_style, shade }
import ./slip { Slip }
import ./tray { Tray }

// The back button goes with the life, so the focus has to be put somewhere.
fn leave() {
  selection.pick(none)
  Window.focus("welcome")
}

pub view Story(story: Life, picked: Size) {
  live span = telling.dates(world.cafe.ledger, story.mornings)

  <button id="back" class="link back" on.click={leave()}>
    <Icon name={icons.arrow_left}/>{choice.filter.label}
  </button>
  <hgroup>
    <h2>{world.name_of(story.customer)}</h2>
    <p>"{telling.count(story.mornings)} · {@span}"</p>
  </hgroup>
  <Slip id={picked} mornings={story.mornings}/>
  <h3>"The usual"</h3>
  <Chapters story={story} picked={picked}/>
  if not story.exceptions.is_empty() {
    <h3>"Except"</h3>
    <Exceptions story={story} picked={picked}/>
  }
  <Companions customer={story.customer}/>
}

// `color` is theirs in a pair.
pub view Chapters(story: Life, picked: Size, color: Color? = none) {
  <ol class="rows chapters">
    for at, chapter in story.chapters key chapter.first() {
      <li>
        if at > 0
            and telling.absence(world.cafe.ledger, story.chapters[at - 1], chapter) is some(gap) {
          <p class="absence">{gap}</p>
        }
        <RowButton story={story} row={chapter} picked={picked} color={color}/>
      </li>
    }
  </ol>
}

pub view Exceptions(story: Life, picked: Size, color: Color? = none) {
  <ul class="rows exceptions">
    for row in story.exceptions key row.first() {
      <li><RowButton story={story} row={row} picked={picked} color={color}/></li>
    }
  </ul>
}

view RowButton(story: Life, row: Row, picked: Size, color: Color?) {
  live tint = match color {
    some(theirs) => shade(story, row, theirs)
    none => palette.tint(story, row)
  }

  live fate = if row.is_collected { "" } else { ", never collected" }

  <button
    class="plain"
    aria-current={if row.mornings.has(picked) { "true" }}
    on.click={selection.turn_to(row.first())}
  >
    <span class="swatch" style.background-color="{for_style(@tint)}"></span>
    <span class="words">
      <span class="order">"{menu.describe(row.order)}{@fate}"</span>
      <small>{telling.dates(world.cafe.ledger, row.mornings)}</small>
      <small>{telling.seats(world.cafe.ledger, row.mornings)}</small>
    </span>
    <Tray order={row.order}/>
  </button>
}
