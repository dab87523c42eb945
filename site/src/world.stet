// The thirty years and their painting. These are worked out as the page opens, and nothing in this
// file changes them, so nothing can.
import ./cafe/familiar
import ./cafe/history
import ./cafe/ledger { Breakfast }
import ./sign/mosaic
import ./sign/pigment { Color }
import ./sign/point { Point }

pub var cafe = history.thirty_years()
pub var standings = familiar.standings(@cafe.names.size, @cafe.ledger)
pub var octopus = mosaic.lay_out(@cafe.ledger.breakfasts)

pub fn breakfast(id: Size) -> Breakfast { @cafe.ledger.breakfasts[id] }
pub fn name_of(customer: Size) -> Text { @cafe.names[customer] }
pub fn counter_name_of(customer: Size) -> Text { @cafe.counter_names[customer] }
pub fn center_of(id: Size) -> Point { @octopus.mosaic.center(id) }

pub fn color_of(id: Size) -> Color {
  pigment.color_of(@cafe.ledger.breakfasts[id], @octopus.mosaic.spots[id])
}
