// One customer's life, as the ledger has it.
import icons { Icon }
import ../cafe/life { Chapter, Life }
import ../cafe/menu
import ../cafe/telling
import ../choice
import ../selection
import ../sign/pigment { Color }
import ../sign/spotlight
import ../world
import ./companions { Companions }
import ./ticket { Ticket }
import ./tray { Tray }

// The back button goes with the life, so the focus has to be put somewhere.
fn leave() {
  selection.pick(none)
  Window.focus("welcome")
}

pub view Story(story: Life, picked: Size) {
  live span = telling.dates(world.cafe.ledger, story.mornings)

  <button id="back" class="link back" on.click={leave()}>
    <Icon name={icons.arrow_left}/>{choice.filter.label}
  </button>
  <hgroup>
    <h2>{world.name_of(story.customer)}</h2>
    <p>"{telling.count(story.mornings)} · {@span}"</p>
  </hgroup>
  <Ticket id={picked} mornings={story.mornings}/>
  <h3>"The usual"</h3>
  <Chapters story={story} picked={picked}/>
  if not story.exceptions.is_empty() {
    <h3>"Except"</h3>
    <Exceptions story={story} picked={picked}/>
  }
  <Companions customer={story.customer}/>
}

// `color` is theirs in a pair.
pub view Chapters(story: Life, picked: Size, color: Color? = none) {
  <ol class="rows chapters">
    for at, chapter in story.chapters key chapter.first() {
      <li>
        if at > 0
            and telling.absence(world.cafe.ledger, story.chapters[at - 1], chapter) is some(gap) {
          <p class="absence">{gap}</p>
        }
        <ChapterButton story={story} chapter={chapter} picked={picked} color={color}/>
      </li>
    }
  </ol>
}

pub view Exceptions(story: Life, picked: Size, color: Color? = none) {
  <ul class="rows exceptions">
    for chapter in story.exceptions key chapter.first() {
      <li><ChapterButton story={story} chapter={chapter} picked={picked} color={color}/></li>
    }
  </ul>
}

view ChapterButton(story: Life, chapter: Chapter, picked: Size, color: Color?) {
  live tint = match color {
    some(theirs) => spotlight.shade(story, chapter, theirs)
    none => spotlight.tint(story, chapter)
  }

  live fate = if chapter.is_collected { "" } else { ", never collected" }

  <button
    class="plain"
    aria-current={if chapter.mornings.has(picked) { "true" }}
    on.click={selection.turn_to(chapter.first())}
  >
    <span
      class="swatch"
      style.background-color="rgb({@tint.red} {@tint.green} {@tint.blue})"
    ></span>
    <span class="words">
      <span class="order">"{menu.describe(chapter.order)}{@fate}"</span>
      <small>{telling.dates(world.cafe.ledger, chapter.mornings)}</small>
      <small>{telling.seats(world.cafe.ledger, chapter.mornings)}</small>
    </span>
    <Tray order={chapter.order}/>
  </button>
}
