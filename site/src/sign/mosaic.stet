// Which dab is which breakfast. It's settled once, and knows nothing of zooms or filters.
import ../cafe/calendar
import ../cafe/ledger { Breakfast, Seat }
import ./lattice { Cell, cell_count }
import ./point { Point, Rect }
import ./survey { Spot }

// `spots` goes from a breakfast's id to its place, and `occupants` from a cell back to the id.
pub type Mosaic { pub readonly spots: List<Spot>, occupants: List<Size?> }
  claim @occupants.size == cell_count
  claim every id in 0..@spots.size { @occupants[@spots[id].cell] == some(id) }
  claim every cell in 0..cell_count {
    if @occupants[cell] is some(id) { id < @spots.size and @spots[id].cell == cell }
  }

// Returns none if two of the spots are in one cell.
pub fn Mosaic.of(spots: [Spot]) -> Mosaic? {
  claim if result is some(mosaic) { identical(mosaic.spots[..], spots) }

  var occupants = List<Size?>.filled(cell_count, none)
  for id, spot in spots {
    if occupants[spot.cell] is not none { return none }
    occupants[spot.cell] = id
  }

  Mosaic { spots, occupants }
}

pub proof fn no_two_breakfasts_share_a_dab(mosaic: Mosaic, first: Size, second: Size) {
  require first < second < mosaic.spots.size
  claim mosaic.spots[first].cell != mosaic.spots[second].cell
}

pub fn Mosaic.occupant(self, cell: Cell) -> Size? {
  claim every id in 0..@spots.size { (result == some(id)) == (@spots[id].cell == cell) }
  claim if result is some(id) { id < @spots.size }

  @occupants[cell]
}

pub fn Mosaic.center(self, id: Size) -> Point { lattice.center_of(@spots[id].cell) }

pub fn Mosaic.within(self, area: Rect) -> List<Size> {
  lattice.cells_in(area).filter_map(cell => @occupant(cell))
}

pub fn Mosaic.nearest(self, point: Point, reach: F64, is_wanted: fn(Size) -> Bool) -> Size? {
  nearby = @within(Rect.around(point, reach))
    .filter(id => { is_wanted(id) and (@center(id) - point).length() <= reach })

  nearby.min_by(id => (@center(id) - point).length())
}

// `girths` has an entry for each seat.
pub data Octopus { mosaic: Mosaic, girths: List<F64> }

pub fn lay_out(breakfasts: [Breakfast]) -> Octopus {
  claim result.mosaic.spots.size == breakfasts.size

  var ids_by_seat = List.filled(Seat.all.size, List<Size>())
  for id, breakfast in breakfasts { ids_by_seat[Int(breakfast.seat)].push(id) }
  limbs = survey.limbs(ids_by_seat.map(ids => ids.size))

  var dealt = List<Spot?>.filled(breakfasts.size, none)
  for seat, limb in limbs { deal(edit dealt, breakfasts, ids_by_seat[seat], limb.spots) }
  spots = dealt.map(spot => spot else panic("every breakfast is dealt a spot"))
  mosaic = Mosaic.of(spots) else panic("no cell is dealt twice")
  Octopus { mosaic, girths: limbs.map(limb => limb.girth) }
}

// The months follow one another along a limb, and the hours run across it. So someone who always
// comes at the same time leaves a thin line.
fn deal(edit dealt: [Spot?], breakfasts: [Breakfast], ids: [Size], spots: [Spot]) {
  var start = 0
  while start < ids.size {
    month = calendar.month_number(breakfasts[ids[start]].day)
    end = start
      + ids[start..].partition_point(id => calendar.month_number(breakfasts[id].day) == month)
    band = spots[start..end].sorted_by(spot => spot.across)
    for at, id in ids[start..end].sorted_by(id => breakfasts[id].minute) { dealt[id] = band[at] }
    start = end
  }
}
