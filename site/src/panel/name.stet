import ../cafe/pair { Side }
import ../sign/palette { pair_color }
import ../world
import ./shades { for_style }

// One of a pair, with a spot of their color.
pub view Name(customer: Size, side: Side) {
  <span class="name" style.--spot="{for_style(pair_color(side))}">{world.name_of(customer)}</span>
}
