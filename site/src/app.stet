import ./address
import ./choice
import ./panel/side_by_side { SideBySide }
import ./panel/story { Story }
import ./panel/welcome { Welcome }
import ./selection
import ./stage/pointer
import ./stage/stage { Stage }

// Only these can change the pick, the pair or the filter, so nothing that moves or follows the
// camera can. The first also zooms, and has narrower claims of its own.
claim never uses choice.set_picked except [
  stage.Sign,
  Story,
  SideBySide,
  Welcome,
  let_go,
  address.open_link,
]

claim never uses choice.set_partner except [Story, SideBySide, address.open_link]

claim never uses choice.set_filter except [Welcome]

// Nothing else holds a click, so what `pointer.lift` claims of them is true of the whole page.
claim never uses pointer.hold except [pointer.lift]

fn let_go() { selection.pick(none) }

view Page() {
  <main class="light" on.keydown.escape={let_go()}>
    <Stage/>

    // Escape takes a pair or a life away, so a focus that's inside it has to be put somewhere.
    if selection.lives is some(lives) and choice.picked is some(id) {
      <aside
        aria-label="Two customers"
        key={(lives.first.customer, lives.second.customer)}
        on.keydown.escape={Window.focus("welcome")}
      >
        <SideBySide lives={lives} picked={id}/>
      </aside>
    } else if selection.story is some(life) and choice.picked is some(id) {
      <aside
        aria-label="A customer"
        key={life.customer}
        on.keydown.escape={Window.focus("welcome")}
      >
        <Story story={life} picked={id}/>
      </aside>
    } else {
      <aside aria-label="About the sign"><Welcome/></aside>
    }
  </main>
}
