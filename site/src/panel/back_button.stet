// The way back from a life or a pair.
import icons { Icon }

const id = "back"

pub view BackButton(label: Str, ...button) {
  <button id={id} class="link back" ...><Icon name={icons.arrow_left}/>{label}</button>
}

// A control that opens a life or a pair goes away with the panel that it was in, so it passes the
// focus to the new panel's back button.
pub fn take_focus() { Window.focus(id) }
