import test_tabs { css }
import ../cafe/life { life_of }
import ../helpers { canvas, click_at, color_at, from_afar, is_dim, middle, open_cafe }
import ../sign/laid_out { whole_sign }
import ../sign/point { Rect }
import ../sign/spotlight { on_life }

with test_tabs

test "Marta's tags are painted at four times the size, and at eight there's only her trail" {
  set_time_limit(120s)
  (cafe, dabs) = whole_sign()
  hers = on_life(cafe, life_of(cafe.ledger, 0))
  tab = open_cafe(address: "/?breakfast=21")
  (presses, zoom, wanted) = each((2, 4.0, "1997–2002 2002–2006"), (3, 8.0, ""))
  for _ in 0..presses { tab.click("Zoom in") }

  // The button zooms about the picked dab, which stays where it is.
  origin = from_afar(dabs.center(20)) - dabs.center(20) * zoom
  frame = Rect { left: 0.0, top: 0.0, right: 2.0 * middle(tab).x, bottom: 784.0 }
  corners = tags.retie(tags.tie(hers, dabs, 1.0), hers, dabs, zoom)
    .map(tied => {
      box = tied.box(origin + dabs.center(tied.tag.id) * zoom)
      (tied.tag.text, Point(box.right - 4.0, box.top + 8.0))
    })
    .filter(it => frame.has(it.1))

  expect not corners.is_empty()
  expect corners.filter(it => not is_dim(color_at(tab, it.1))).map(it => it.0).join(" ") == wanted
  for id in hers.lit()[40..50] {
    expect not is_dim(color_at(tab, origin + dabs.center(id) * zoom))
  }
}

test "a tag moves aside when a zoom slides the trail under it, and comes back after" {
  set_time_limit(120s)
  (cafe, dabs) = whole_sign()
  hers = on_life(cafe, life_of(cafe.ledger, 5))
  all = tags.tie(hers, dabs, 1.0)
  tied = all.first_where(it => it.tag.text == "2019–2026") else panic("it fits")

  // This is a dab of Iris's that her last tag would hide, at twice the size.
  box = tied.box(dabs.center(tied.tag.id) * 2.0).grown(-2.0)
  id = hers.lit().first_where(it => box.has(dabs.center(it) * 2.0)) else panic("it hides some")
  tab = open_cafe(address: "/?breakfast={id + 1}")
  (on_tag, on_dab) = (from_afar(dabs.center(tied.tag.id) + tied.offset), from_afar(dabs.center(id)))

  // The button zooms about the picked dab, which stays where it is.
  tab.click("Zoom in")
  tag_corner = on_dab + Point(box.left + 4.0, box.bottom - 4.0) - dabs.center(id) * 2.0
  expect is_dim(color_at(tab, tag_corner))
  click_at(tab, on_dab)
  expect tab.is_visible("No. {(id + 1).with_commas()}")

  moved =
    tags.retie(all, hers, dabs, 2.0).first_where(it => it.tag == tied.tag) else panic("it stays")
  on_moved_tag = on_dab + (dabs.center(tied.tag.id) - dabs.center(id)) * 2.0 + moved.offset
  expect not is_dim(color_at(tab, on_moved_tag - Point(32.0, 0.0)))
  click_at(tab, on_moved_tag)
  expect tab.is_visible("No. {(tied.tag.id + 1).with_commas()}")

  tab.click("The morning after")
  tab.click("Show all")
  click_at(tab, on_tag)
  expect tab.is_visible("No. {(tied.tag.id + 1).with_commas()}")
}

test "a tag's dark rim doesn't hide a lit dab" {
  set_time_limit(120s)
  (_, dabs) = whole_sign()

  // At four times the size, this morning of Walter's comes to the very edge of his second tag.
  tab = open_cafe(address: "/?breakfast=54658")
  for _ in 0..2 { tab.click("Zoom in") }
  expect not is_dim(color_at(tab, from_afar(dabs.center(54657))))
}

test "on a phone, Ruth's trail has a tag for each of her two orders" {
  set_time_limit(120s)
  tab = open_cafe()
  tab.resize(390, 800)
  tab.click(css(".regulars button", showing: "Ruth Abara"))

  // The tags are only paint, so their places are worked out here, and then tried on the page.
  frame = tab.bounding_box(canvas)
  view = camera.Camera { width: frame.width, height: frame.height }
  (cafe, dabs) = whole_sign()
  hers = tags.tie(on_life(cafe, life_of(cafe.ledger, 2)), dabs, view.scale() / view.tag_unit())
  expect hers.any(it => it.tag.order == [:tea, :tea, :bun] and it.tag.text == "2017–2026")

  var orders = Set<Text>()
  for tied in hers {
    pixel = view.to_screen(dabs.center(tied.tag.id)) + tied.offset * view.tag_unit()
    expect not is_dim(color_at(tab, pixel - Point(23.0, 0.0)))
    click_at(tab, pixel)
    orders.add(tab.texts(css(".served .order"))[0])
  }

  expect orders.keys().sorted() == ["One tea", "Two teas and a bun"]
}
