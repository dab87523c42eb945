// One customer's life, as the ledger has it.
import ../cafe/life { Life }
import ../choice
import ../selection
import ./back_button { BackButton }
import ./companions { Companions }
import ./life_parts { Heading, Rows }
import ./slip { Slip }

// The back button goes with the life, so the focus has to be put somewhere.
fn leave() {
  selection.pick(none)
  Window.focus("welcome")
}

pub view Story(story: Life, picked: Size) {
  <BackButton label={choice.filter.label} on.click={leave()}/>
  <Heading story={story} role={:alone}/>
  <Slip id={picked} mornings={story.mornings} role={:alone}/>
  <h3>"The usual"</h3>
  <Rows story={story} picked={picked} role={:alone}/>
  <Companions customer={story.customer}/>
}
