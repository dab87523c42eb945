// Which dab is which breakfast. It's settled once, and knows nothing of zooms or filters.
import ../cafe/ledger { Breakfast }
import ./dealing
import ./lattice { Cell, cell_count }
import ./point { Point, Rect }
import ./survey { Limb, Spot, run_to_the_tip, share_no_cell }

pub const mat_radius = 0.465

// `spots` goes from a breakfast's id to its place, and `occupants` from a cell back to the id.
pub type Mosaic { pub readonly spots: List<Spot>, occupants: List<Size?> }
  claim @occupants.size == cell_count
  claim every id in 0..@spots.size { @occupants[@spots[id].cell] == some(id) }
  claim every cell in 0..cell_count {
    if @occupants[cell] is some(id) { id < @spots.size and @spots[id].cell == cell }
  }

// Returns none if two of the spots are in one cell.
pub fn Mosaic.of(spots: [Spot]) -> Mosaic? {
  claim (result is not none) == share_no_cell(spots)
  claim if result is some(mosaic) { identical(mosaic.spots[..], spots) }

  var occupants = List<Size?>.filled(cell_count, none)
  for id, spot in spots {
    if occupants[spot.cell] is not none { return none }
    occupants[spot.cell] = id
  }

  Mosaic { spots, occupants }
}

pub proof fn no_two_breakfasts_share_a_dab(mosaic: Mosaic, first: Size, second: Size) {
  require first < second < mosaic.spots.size
  claim mosaic.spots[first].cell != mosaic.spots[second].cell
}

pub fn Mosaic.occupant(self, cell: Cell) -> Size? {
  claim every id in 0..@spots.size { (result == some(id)) == (@spots[id].cell == cell) }
  claim if result is some(id) { id < @spots.size }

  @occupants[cell]
}

pub fn Mosaic.center(self, id: Size) -> Point { lattice.center_of(@spots[id].cell) }

pub fn Mosaic.within(self, area: Rect) -> List<Size> {
  lattice.cells_in(area).filter_map(cell => @occupant(cell))
}

pub fn Mosaic.nearest(self, point: Point, reach: F64, is_wanted: fn(Size) -> Bool) -> Size? {
  nearby = @within(Rect.around(point, reach))
    .filter(id => { is_wanted(id) and (@center(id) - point).length() <= reach })

  nearby.min_by(id => (@center(id) - point).length())
}

// The breakfast that's nearest the middle of this view, unless none of its mat is in it.
pub fn Mosaic.in_the_middle_of(self, view: Rect) -> Size? {
  middle = Point(view.left + view.right, view.top + view.bottom) / 2.0
  farthest = Point(view.width(), view.height()).length() / 2.0 + mat_radius

  // The first search is far quicker, and finds one wherever the middle is on her.
  id = try (@nearest(middle, 1.0, _ => true) else @nearest(middle, farthest, _ => true))
  if view.distance_to(@center(id)) < mat_radius { id } else { none }
}

// `girths` has an entry for each seat.
pub data Octopus { mosaic: Mosaic, girths: List<F64> }

pub fn lay_out(breakfasts: [Breakfast]) -> Octopus {
  proved require dealing.are_by_date(breakfasts)
  claim result.mosaic.spots.size == breakfasts.size
  claim last survey.limbs returned limbs
    and dealing.are_on_own_limbs(breakfasts, result.mosaic.spots, limbs)
  claim dealing.follow_the_calendar(breakfasts, result.mosaic.spots)

  // A layout is only refused if some limb hasn't room for its breakfasts.
  claim never panics except [survey.innermost]

  ids_by_seat = dealing.group_by_seat(breakfasts)
  limbs = survey.limbs(ids_by_seat.map(ids => ids.size))
  spots = dealing.arrange(breakfasts, ids_by_seat, limbs)
  mosaic = Mosaic.of(spots) else panic("no cell is dealt twice")
  Octopus { mosaic, girths: limbs.map(limb => limb.girth) }
}
