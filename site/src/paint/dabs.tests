import test_tabs
import ../helpers { color_at, middle, open_on_plate }
import ../sign/laid_out { whole_sign }

with test_tabs

test "close up, an old dab and a new one have just the colors that were worked out for them" {
  set_time_limit(120s)
  (cafe, dabs) = whole_sign()
  (breakfasts, spots) = (cafe.ledger.breakfasts, dabs.spots)
  id = each(20, 99_000)
  tab = open_on_plate("/?breakfast={id + 1}")
  tab.press("escape")

  // This is the bare edge of the mat, below its date.
  painted = color_at(tab, middle(tab) + Point(0.0, 63.0))
  expect "rgb({painted.r},{painted.g},{painted.b})"
    == pigment.color_of(breakfasts[id], spots[id]).css()
}
