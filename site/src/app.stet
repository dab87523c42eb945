import ./address
import ./panel/story { Story }
import ./panel/welcome { Welcome }
import ./selection
import ./stage { Stage }

view Page() {
  <main class="light" on.keydown.escape={selection.pick(none)}>
    <Stage/>
    if selection.story is some(life) and selection.picked is some(id) {
      <aside aria-label="A customer" key={life.customer}><Story story={life} picked={id}/></aside>
    } else {
      <aside aria-label="About the sign"><Welcome/></aside>
    }
  </main>
}
