// The words over the sign that say how far the painting has got, and close up, where you are.
import ../cafe/calendar
import ../cafe/history { breakfast_count }
import ../transitions
import ../viewpoint
import ../world

live in_the_middle: Size? = if viewpoint.camera.shows_plates() {
  world.octopus.mosaic.in_the_middle_of(viewpoint.camera.visible())
} else {
  none
}

pub view Captions() {
  if 0 < transitions.served < breakfast_count { <Tally served={transitions.served}/> }
  if @in_the_middle is some(id) { <Whereabouts id={id}/> }
}

view Tally(served: Size) {
  live year = calendar.date_of(world.breakfast(served - 1).day).year

  <p class="so-far"><strong>{@year}</strong> " {served.with_commas()} served"</p>
}

view Whereabouts(id: Size) {
  live breakfast = world.breakfast(id)
  live seat = if @breakfast.seat == :hatch { "The hatch" } else { "Stool {Int(@breakfast.seat)}" }

  <p class="whereabouts">"{@seat} · {calendar.month_and_year(@breakfast.day)}"</p>
}
