import ./cafe/calendar
import ./cafe/menu
import ./sign/point { Point }
import ./viewpoint
import ./world

// Says which breakfast is under the pointer. It sits on whichever side has more room.
pub view Glance(id: Size, pointer: Point) {
  live breakfast = world.breakfast(id)
  live fate = if @breakfast.is_collected { "" } else { ", never collected" }

  <div
    class="glance"
    class.leftward={pointer.x > viewpoint.camera.width / 2.0}
    class.upward={pointer.y > viewpoint.camera.height / 2.0}
    style.left="{pointer.x}px"
    style.top="{pointer.y}px"
  >
    <strong>{world.name_of(@breakfast.customer)}</strong>
    <span>"{menu.describe(@breakfast.order)}{@fate}"</span>
    <small>"{calendar.short_date(@breakfast.day)} · {@breakfast.seat.label}"</small>
  </div>
}
