// Where each year begins, on the edge of each arm.
import ../cafe/calendar
import ../cafe/ledger { Breakfast, Seat }
import ./anatomy
import ./mosaic { Octopus }
import ./point { Point }

pub data Milestone { seat: Seat, year: Int, edge: Point, outward: Point }

// Those in the web between the arms are left out, since there's no bare board to write them on.
pub fn milestones(breakfasts: [Breakfast], octopus: Octopus) -> List<Milestone> {
  all = Seat.all[1..].flat_map(seat => along_arm(breakfasts, octopus, seat))
  all.filter(it => octopus.mosaic.nearest(it.edge + it.outward * 12.0, 8.0, _ => true) is none)
}

fn along_arm(breakfasts: [Breakfast], octopus: Octopus, seat: Seat) -> List<Milestone> {
  ribs = anatomy.ribs_of(seat)
  var found = List<Milestone>()
  for year in calendar.first_year..=calendar.last_year {
    new_year = breakfasts.partition_point(it => calendar.date_of(it.day).year < year)
    id = new_year + (breakfasts[new_year..].find_where(it => it.seat == seat) else continue)
    along = octopus.mosaic.spots[id].along
    rib = ribs[(along / anatomy.rib_spacing).to_int_clamped(0, ribs.size - 1)]
    edge = rib.point(-octopus.girths[Int(seat)])
    found.push(Milestone { seat, year, edge, outward: rib.heading.turned() * -1.0 })
  }

  found
}

// From afar, one arm is enough to show how they're all read, and only its middle has room.
pub fn Milestone.shows_at(self, scale: F64) -> Bool {
  if scale > 6.0 { return true }
  if @year % 5 != 0 or scale < 0.7 { return false }
  scale > 2.5 or (@seat == :two and 2010 <= @year <= 2020)
}
