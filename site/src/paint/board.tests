import test_tabs { BrowserTab, css }
import ../cafe/cast
import ../cafe/life { life_of }
import ../cafe/pair { Pair }
import ../helpers { canvas, color_at, from_afar, hue_of, open_cafe, settle, sign_says }
import ../sign/alphabet
import ../sign/laid_out { scales, whole_sign }
import ../sign/mosaic { Mosaic }
import ../sign/spotlight { Spotlight }
import ../sign/tags
import ../sign/wording

// How many rows of pixels have some of the letter in the middle of the headline, on a phone.
fn headline_height(tab: BrowserTab) -> Int {
  tab.resize(390, 800)
  settle()
  var rows = 0
  for y in 34..74 {
    if List
        .filled_by(8, x => tab.color_at(canvas, 184.0 + 2.0 * F64(x), F64(y)))
        .any(it => it.r > 150) {
      rows += 1
    }
  }

  rows
}

test "on a phone, Marta & Pia is as tall as The Usual, and the back button has the full name"
    with test_tabs {
  set_time_limit(120s)
  tab = open_cafe(address: "/?breakfast=95482&with=21")
  theirs = headline_height(tab)
  expect sign_says(tab) == "Marta & Pia: 78 mornings together. 2025–2026."
  expect tab.texts(css(".back")) == ["Pia Reyes-Quill alone"]

  // Their full names would be about half as tall.
  tab.press_in(canvas, "escape")
  expect theirs >= 24 and (theirs - headline_height(tab)).abs() <= 1
}

// The first color that isn't the board's or the shading's, going down through the headline.
fn hue_at(tab: BrowserTab, x: F64) -> Str {
  column = List.filled_by(30, y => color_at(tab, from_afar(Point(x, -280.0 + 2.0 * F64(y)))))
  hue_of(column.max_by(it => it.r) else panic("it has thirty"))
}

test "Marta is lettered in gold and Tomas in pink, whoever's slip it is" with test_tabs {
  set_time_limit(120s)
  tab = open_cafe(address: each("/?breakfast=12890&with=5201", "/?breakfast=12889&with=21"))
  expect sign_says(tab) == "Marta & Tomas: 65 mornings together. 2001–2002."
  expect [hue_at(tab, -68.0), hue_at(tab, 72.0)] == ["gold", "pink"]
}

// Points along the foot of each letter of a headline, with its serifs and its shading.
fn feet_of(words: Str) -> List<Point> {
  capitals = words.upper_ascii()
  width = alphabet.width_of(capitals)
  scale = min(headline.height / alphabet.height, headline.width / width)
  center = headline.foot + Point(0.0, headline.radius - (headline.height - 10.0 * scale) / 2.0)
  var feet = List<Point>(), left = -width / 2.0
  for letter in capitals.chars {
    (advance, _) = alphabet.glyph(letter) else panic("the alphabet lacks a letter")
    angle = (left + advance / 2.0) * scale / headline.radius
    up = Point(angle.sin(), -angle.cos())
    for step in 0..=4 {
      across = (advance + 3.2) * F64(step) / 4.0 - advance / 2.0 - 1.3
      feet.push(center + up * (headline.radius - 1.2 * scale) + up.turned() * across * scale)
    }

    left += advance + alphabet.gap
  }

  feet
}

// The scales at which a tag is on the headline.
fn covered_at(words: Str, lights: Spotlight, dabs: Mosaic) -> List<Text> {
  feet = feet_of(words)
  scales
    .filter(scale => {
      tags.tie(lights, dabs, scale).any(tied => {
        box = tied.box(dabs.center(tied.tag.id) * scale).grown(tags.rim)
        feet.any(foot => box.has(foot * scale))
      })
    })
    .map(scale => "{words} at {scale}")
}

test "no tag is on the headline's letters, though they hang lower at its ends" {
  set_time_limit(300s)
  (cafe, dabs) = whole_sign()
  var covered = covered_at(wording.waiting(0).headline, spotlight.on_uncollected(cafe), dabs)
  for who in 0..cafe.names.size {
    story = life_of(cafe.ledger, who)
    words = wording.advertising(cafe, story, story.mornings[0]).headline
    covered += covered_at(words, spotlight.on_life(cafe, story), dabs)
  }

  for one in 0..cast.size {
    for another in 0..one {
      lives = (Pair.of(cafe.ledger, one, another) else panic("they differ")).lives(cafe.ledger)
      words = wording.pairing(cafe, lives).headline
      covered += covered_at(words, spotlight.on_pair(cafe, lives), dabs)
    }
  }

  expect covered == []
}
