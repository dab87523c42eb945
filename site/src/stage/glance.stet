import ../cafe/calendar
import ../cafe/telling
import ../sign/point { Point }
import ../viewpoint
import ../world

// Says which breakfast is under the pointer. It sits on whichever side has more room.
pub view Glance(id: Size, pointer: Point) {
  live breakfast = world.breakfast(id)

  <div
    class="glance"
    class.leftward={pointer.x > viewpoint.camera.width / 2.0}
    class.upward={pointer.y > viewpoint.camera.height / 2.0}
    style.left="{pointer.x}px"
    style.top="{pointer.y}px"
  >
    <strong>{world.name_of(@breakfast.customer)}</strong>
    <span>{telling.order_and_fate(@breakfast.order, @breakfast.is_collected)}</span>
    <small>"{calendar.short_date(@breakfast.day)} · {@breakfast.seat.label}"</small>
  </div>
}
