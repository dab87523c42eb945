// The real sign for tests, worked out again apart from the page.
import ../cafe/history { History }
import ./mosaic { Mosaic }

pub fn whole_sign() -> (History, Mosaic) {
  cafe = history.thirty_years()
  dabs = mosaic.lay_out(cafe.ledger.breakfasts).mosaic
  (cafe, dabs)
}

// A scale is how many of a tag's units there are to one of the sign's. This one is for a window of
// 390 by 800.
pub const phone_scale = 0.6448

// These run from the smallest phone to a 4K screen.
pub const scales = [0.45, 0.55, phone_scale, 0.8, 1.0, 1.3, 2.3]
