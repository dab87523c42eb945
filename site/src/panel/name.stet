import ../sign/pigment { Color }
import ../world
import ./shades { for_style }

// One of a pair, with a spot of their color.
pub view Name(customer: Size, color: Color) {
  <span class="name" style.--spot="{for_style(color)}">{world.name_of(customer)}</span>
}
