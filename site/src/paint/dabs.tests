import test_tabs
import ../cafe/history
import ../helpers { color_at, middle, open_cafe }
import ../sign/mosaic

with test_tabs

test "close up, an old dab and a new one have just the colors that were worked out for them" {
  set_time_limit(120s)
  breakfasts = history.thirty_years().ledger.breakfasts
  spots = mosaic.lay_out(breakfasts).mosaic.spots
  id = each(20, 99_000)
  tab = open_cafe(address: "/?breakfast={id + 1}")
  tab.click("See the plate")
  tab.press("escape")

  // This is the bare edge of the mat, below its date.
  painted = color_at(tab, middle(tab) + Point(0.0, 63.0))
  expect "rgb({painted.r},{painted.g},{painted.b})"
    == pigment.color_of(breakfasts[id], spots[id]).css()
}
