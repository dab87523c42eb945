// One customer's life, as the ledger has it.
import icons { Icon }
import ../cafe/life { Life }
import ../choice
import ../selection
import ./companions { Companions }
import ./life_parts { Heading, Rows }
import ./slip { Slip }

// The back button goes with the life, so the focus has to be put somewhere.
fn leave() {
  selection.pick(none)
  Window.focus("welcome")
}

pub view Story(story: Life, picked: Size) {
  <button id="back" class="link back" on.click={leave()}>
    <Icon name={icons.arrow_left}/>{choice.filter.label}
  </button>
  <Heading story={story} role={:alone}/>
  <Slip id={picked} mornings={story.mornings} role={:alone}/>
  <h3>"The usual"</h3>
  <Rows story={story} picked={picked} role={:alone}/>
  <Companions customer={story.customer}/>
}
