import test_tabs { css }
import ../cafe/history
import ../helpers {
  color_at, dab_of, forehead, from_afar, is_dim, open_cafe, settle, sign_says, slip_says,
}
import ../sign/laid_out { whole_sign }
import ../sign/point { Point }
import ../sign/spotlight
import ../sign/tags

with test_tabs

test "the filter lights what nobody collected, and leads to the weeks of Albert's toast" {
  set_time_limit(120s)
  tab = open_cafe()
  tab.click("Never collected")
  total = history.thirty_years().ledger.breakfasts.count(it => not it.is_collected)
  expect sign_says(tab) == "Kept warm: in case they come. {total} orders that nobody collected."
  expect color_at(tab, from_afar(dab_of("Albert Finch", "2014-03-01").center)).b > 230
  expect is_dim(color_at(tab, from_afar(dab_of("Albert Finch", "2005-05-01").center)))

  counts =
    tab.texts(css(".stretches small:first-of-type")).filter_map(text => text.cut(' ').0.to_int())
  expect tab.has_text(
    css(".tally"),
    "the {total} orders that nobody came for, {total - counts.sum()} were",
  )
  expect tab.texts(css(".stretches li:first-child .words > *"))
    == ["Albert Finch", "63 mornings · a tea and toast, then toast", "3 Feb 2014 to 6 Apr 2014"]

  tab.click(css(".stretches li:first-child button"))
  expect slip_says(tab) == ["Toast", "Thursday 6 March 2014", "Never collected"]
  expect sign_says(tab) == "Albert's usual: toast. Kept warm for 49 mornings · 2014."
  tab.press("escape")
  expect sign_says(tab).starts_with("Kept warm")
  tab.click("Every breakfast")
  settle()
  expect not is_dim(color_at(tab, forehead))
}

test "the filter has four tags with first names, beside a list of full names" {
  set_time_limit(120s)
  tab = open_cafe()
  tab.click("Never collected")
  expect tab.texts(css(".stretches strong"))[..4]
    == ["Albert Finch", "Col Maddern", "Iris Penhale", "Ewan Maddern"]

  // The tags are only paint, so their places are worked out here, and then found on the page.
  (cafe, dabs) = whole_sign()
  all = tags.tie(spotlight.on_uncollected(cafe), dabs, 1.0)
  expect all.map(it => it.tag.text).sorted() == ["Albert", "Col", "Ewan", "Iris"]
  for box in all.map(it => it.box(dabs.center(it.tag.id))) {
    expect color_at(tab, from_afar(Point(box.left + 3.0, box.bottom - 12.0))).b > 230
  }
}
