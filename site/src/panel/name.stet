import ../sign/pigment { Color }
import ../world

// One of a pair, with a spot of their color.
pub view Name(customer: Size, color: Color) {
  <span class="name" style.--spot="rgb({color.red} {color.green} {color.blue})">
    {world.name_of(customer)}
  </span>
}
