import test_tabs { BrowserTab }
import ../cafe/life { life_of }
import ../helpers { color_at, from_afar, is_dim, middle, open_cafe }
import ../sign/laid_out { whole_sign }
import ../sign/point { Rect }
import ../sign/spotlight { on_life }

with test_tabs

test "Marta's tags are painted at four times the size, and at eight there's only her trail" {
  set_time_limit(120s)
  (cafe, dabs) = whole_sign()
  hers = on_life(cafe, life_of(cafe.ledger, 0))
  tab = open_cafe(address: "/?breakfast=21")
  (presses, zoom, wanted) = each((2, 4.0, "1997–2002 2002–2006"), (3, 8.0, ""))
  for _ in 0..presses { tab.click("Zoom in") }

  // The button zooms about the picked dab, which stays where it is.
  origin = from_afar(dabs.center(20)) - dabs.center(20) * zoom
  frame = Rect { left: 0.0, top: 0.0, right: 2.0 * middle(tab).x, bottom: 784.0 }
  corners = tags.retie(tags.tie(hers, dabs, 1.0), hers, dabs, zoom)
    .map(tied => {
      box = tied.box(origin + dabs.center(tied.tag.id) * zoom)
      (tied.tag.text, Point(box.right - 4.0, box.top + 8.0))
    })
    .filter(it => frame.has(it.1))

  expect not corners.is_empty()
  expect corners.filter(it => not is_dim(color_at(tab, it.1))).map(it => it.0).join(" ") == wanted
  for id in hers.lit()[40..50] {
    expect not is_dim(color_at(tab, origin + dabs.center(id) * zoom))
  }
}
