import colors
import palette
import test_tabs { TestColor, css }
import ../cafe/life { life_of }
import ../helpers {
  canvas, color_at, dab_of, from_afar, hue_of, is_dim, middle, open_cafe, open_on_plate,
}
import ../sign/laid_out { whole_sign }
import ../sign/point { Rect }

with test_tabs

test "from afar, every row of a life is lit, however short, and so are its exceptions" {
  set_time_limit(120s)
  (cafe, dabs) = whole_sign()
  dennis = life_of(cafe.ledger, cafe.names.find("Dennis Bulmer") else panic("he's a regular"))
  expect dennis.chapters.any(row => row.mornings.size == 5) and dennis.exceptions.size == 1

  tab = open_cafe(address: "/?breakfast={dennis.mornings[180] + 1}")
  for row in dennis.chapters + dennis.exceptions {
    for at in 0..row.mornings.size by row.mornings.size.ceil_div(12) {
      id = row.mornings[at]

      // The ring is there.
      if (dabs.center(id) - dabs.center(dennis.mornings[180])).length() < 12.0 { continue }
      expect (id, is_dim(color_at(tab, from_afar(dabs.center(id))))) == (id, false)
    }
  }

  // Samuel's two chapters are both short, and his dabs are a year apart.
  samuel = cafe.ledger.mornings_of(cafe.names.find("Samuel Okafor") else panic("he's a regular"))
  tab.visit("/?breakfast={samuel[0] + 1}")
  for id in samuel[3..] { expect not is_dim(color_at(tab, from_afar(dabs.center(id)))) }
}

test "close up, a mat is lit just when it's the picked customer's" {
  set_time_limit(120s)
  (cafe, dabs) = whole_sign()
  breakfasts = cafe.ledger.breakfasts
  hers = dab_of("Marta Quill", "2015-05-09")
  tab = open_on_plate("/?breakfast={hers.id + 1}")
  nearby = dabs.within(Rect.around(hers.center, 1.6))
  lit = nearby.filter(id => {
    bare_edge = (dabs.center(id) - hers.center + Point(0.0, 0.42)) * camera.reading_scale
    not is_dim(color_at(tab, middle(tab) + bare_edge))
  })

  expect lit == nearby.filter(id => breakfasts[id].customer == breakfasts[hers.id].customer)
  expect 1 < lit.size < nearby.size
}

test "an order that nobody collected is under glass, and says so under the pointer" {
  set_time_limit(120s)
  (date, words, is_under_glass) = each(
    ("2014-02-02", "a tea and toast", false),
    ("2014-02-03", "a tea and toast, never collected", true),
  )

  tab = open_on_plate("/?breakfast={dab_of("Albert Finch", date).id + 1}")
  knob = color_at(tab, middle(tab) - Point(0.0, 59.0))
  expect (knob.r < 100) == is_under_glass
  tab.point_at(canvas, middle(tab).x, middle(tab).y)
  expect tab.texts(css(".glance span")) == [words]
}

// Each is a breakfast, the hue of its trail, and whether Marta and Tomas were in together.
const samples: List<(Text, Text, Text, Bool)> = [
  ("Marta Quill", "2001-10-06", "gold", true),
  ("Marta Quill", "2015-05-09", "gold", false),
  ("Tomas Reyes", "2001-10-06", "pink", true),
  ("Tomas Reyes", "2000-09-05", "pink", false),
]

fn is_pale(color: TestColor) -> Bool { min(color.r, min(color.g, color.b)) > 170 }

test "from afar, each trail of a pair has its color, whoever's slip it is, and is pale together" {
  set_time_limit(120s)
  tab = open_cafe(address: each("/?breakfast=21&with=5201", "/?breakfast=5201&with=21"))
  for (name, date, hue, is_together) in samples {
    color = color_at(tab, from_afar(dab_of(name, date).center))
    expect (name, date, hue_of(color), is_pale(color)) == (name, date, hue, is_together)
  }

  expect is_dim(color_at(tab, from_afar(dab_of("Walter Pym", "2015-04-15").center)))
}

test "close up, each mat of a pair has its trail's color, and is pale together" {
  set_time_limit(120s)
  (name, date, hue, is_together) = samples[each(0..samples.size)]
  other = if name == "Marta Quill" { 5201 } else { 21 }
  tab = open_on_plate("/?breakfast={dab_of(name, date).id + 1}&with={other}")
  color = color_at(tab, middle(tab) + Point(-56.0, 17.0))
  expect (hue_of(color), is_pale(color)) == (hue, is_together)
}

fn contrast(a: TestColor, b: TestColor) -> F64 {
  palette.contrast(colors.rgb(u8(a.r), u8(a.g), u8(a.b)), colors.rgb(u8(b.r), u8(b.g), u8(b.b)))
}

test "the name and date on a dimmed plate are easy to read, and a lit plate still stands out" {
  set_time_limit(120s)
  tab = open_on_plate(each("/?breakfast=21", "/?breakfast=21&with=5201"))
  offset = dab_of("Milo Nguyen", "1997-03-18").center - dab_of("Marta Quill", "1997-01-04").center
  milos = middle(tab) + offset * camera.reading_scale
  mat = color_at(tab, milos + Point(0.0, 63.0))
  for below_center in [31.0, 48.0] {
    line = List.filled_by(30, x => color_at(tab, milos + Point(F64(x) - 15.0, below_center)))
    expect line.any(color => contrast(color, mat) >= 4.5)
  }

  expect contrast(color_at(tab, middle(tab) + Point(0.0, 63.0)), mat) >= 3.0
}

test "from afar, even one morning together shows in a thick trail" {
  set_time_limit(120s)
  tab = open_cafe(address: "/?breakfast=21&with=40757")
  hers = from_afar(dab_of("Marta Quill", "2009-02-21").center)
  expect is_pale(color_at(tab, hers))
  for x in [-3.0, 3.0] { expect color_at(tab, hers + Point(x, 0.0)).b > 110 }
}
