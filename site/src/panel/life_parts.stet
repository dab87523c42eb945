// What the panel shows of any life, whether it's alone or in a pair. In a pair, its headings are a
// level lower.
import ../cafe/life { Life, Row }
import ../cafe/pair { Role }
import ../cafe/telling
import ../selection
import ../sign/palette { tint }
import ../world
import ./name { Name }
import ./shades { for_style, shade }
import ./tray { Tray }

pub view Heading(story: Life, role: Role) {
  <hgroup>
    match role {
      :alone => <h2>{world.name_of(story.customer)}</h2>
      :in_pair(side) => <h3><Name customer={story.customer} side={side}/></h3>
    }
    <p>{telling.count_and_dates(world.cafe.ledger, story.mornings)}</p>
  </hgroup>
}

pub view Rows(story: Life, picked: Size, role: Role) {
  <ol class="rows chapters">
    for at, chapter in story.chapters key chapter.first() {
      <li>
        if at > 0
            and telling.absence(world.cafe.ledger, story.chapters[at - 1], chapter) is some(gap) {
          <p class="absence">{gap}</p>
        }
        <RowButton story={story} row={chapter} picked={picked} role={role}/>
      </li>
    }
  </ol>
  if not story.exceptions.is_empty() {
    match role {
      :alone => <h3>"Except"</h3>
      :in_pair(_) => <h4>"Except"</h4>
    }
    <ul class="rows exceptions">
      for exception in story.exceptions key exception.first() {
        <li><RowButton story={story} row={exception} picked={picked} role={role}/></li>
      }
    </ul>
  }
}

view RowButton(story: Life, row: Row, picked: Size, role: Role) {
  live color = match role {
    :alone => tint(story, row)
    :in_pair(side) => shade(story, row, side)
  }

  <button
    class="plain"
    aria-current={if row.mornings.has(picked) { "true" }}
    on.click={selection.turn_to(row.first())}
  >
    <span class="swatch" style.background-color="{for_style(@color)}"></span>
    <span class="words">
      <span class="order">{telling.order_and_fate(row.order, row.is_collected)}</span>
      <small>{telling.dates(world.cafe.ledger, row.mornings)}</small>
      <small>{telling.seats(world.cafe.ledger, row.mornings)}</small>
    </span>
    <Tray order={row.order}/>
  </button>
}
