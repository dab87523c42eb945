// Which dabs stay lit when the rest are dimmed, and the tags that are tied to them.
import ../cafe/history { History }
import ../cafe/kept_warm { stretches }
import ../cafe/ledger { Ledger }
import ../cafe/life { Life }
import ../cafe/menu { Order }
import ../cafe/pair { Pair, Role, Side, TwoLives }
import ../cafe/telling
import ./palette { frost, pair_color, tint }
import ./pigment { Color, hex }

// A spark would be missed from afar, unless it were drawn larger.
pub type Shine = plain | spark | together

pub data Strand { mornings: List<Size>, color: Color, is_collected: Bool, shine: Shine }

// `band` is the color of its string, and behind its words. In a pair, that says whose it is.
pub data Tag {
  id: Size,
  customer: Size,
  order: Order,
  text: Text,
  color: Color,
  band: Color,
  morning_count: Size,
}

pub data Spotlight { strands: List<Strand> = [], tags: List<Tag> = [] }

// A morning together is a far paler shade of its trail's color.
pub fn Strand.paint(self) -> Color {
  if @shine == :together { @color.toward(hex(0xffffff), 0.72) } else { @color }
}

// So few dabs are drawn as sparks.
pub fn are_few(mornings: [Size]) -> Bool { mornings.size < 40 }

fn shine_of(mornings: [Size], is_collected: Bool) -> Shine {
  if are_few(mornings) or not is_collected { :spark } else { :plain }
}

pub fn on_life(cafe: History, life: Life) -> Spotlight {
  claim result.lit() == life.told()
  claim result.tags.size == life.chapters.size
  claim every at, tag in result.tags {
    life.chapters[at].mornings.has(tag.id) and tag.order == life.chapters[at].order
  }

  strands = (life.chapters + life.exceptions).map(row => {
    Strand {
      mornings: row.mornings,
      color: tint(life, row),
      is_collected: row.is_collected,
      shine: shine_of(row.mornings, row.is_collected),
    }
  })

  proof flat_map_same(
    strands,
    it => it.mornings,
    life.chapters + life.exceptions,
    it => it.mornings,
  )

  Spotlight { strands, tags: tags_of(cafe.ledger, life, :alone) }
}

// Each chapter has a tag, at its middle morning.
fn tags_of(ledger: Ledger, life: Life, role: Role) -> List<Tag> {
  life.chapters.map(chapter => {
    band = match role {
      :alone => tint(life, chapter)
      :in_pair(side) => pair_color(side)
    }

    Tag {
      id: chapter.mornings[chapter.mornings.size / 2],
      customer: life.customer,
      order: chapter.order,
      text: telling.years(ledger, chapter.mornings),
      color: if chapter.is_collected { band } else { frost },
      band,
      morning_count: chapter.mornings.size,
    }
  })
}

// Pick any breakfast, and another is lit just when it's the same customer's.
pub proof fn a_pick_lights_one_customer(cafe: History, picked: Size, other: Size) {
  require picked < cafe.ledger.breakfasts.size

  spec customer = cafe.ledger.breakfasts[picked].customer
  claim if on_life(cafe, life.life_of(cafe.ledger, customer)).lit() returns lit {
    lit.has(other) == (cafe.ledger.breakfasts.get(other)?.customer == customer)
  }
}

pub fn on_pair(cafe: History, lives: TwoLives) -> Spotlight {
  claim every id: Size {
    result.lit().has(id)
      == (lives.first.mornings.has(id)
        or lives.second.mornings.has(id)
        or any it in lives.meetings { it.own == id or it.other == id })
  }

  // Just their mornings together stand out.
  claim result.standing_out()
    == lives.meetings.map(it => it.own) + lives.meetings.map(it => it.other)

  first = trail(cafe.ledger, lives.first, lives.meetings.map(it => it.own), :first)
  second = trail(cafe.ledger, lives.second, lives.meetings.map(it => it.other), :second)

  // Where the trails cross, the later strands are on top.
  Spotlight {
    strands: [first.apart, second.apart, first.together, second.together, first.left, second.left],
    tags: tags_of(cafe.ledger, lives.first, :in_pair(:first))
      + tags_of(cafe.ledger, lives.second, :in_pair(:second)),
  }
}

// Pair any two customers, and a breakfast is lit just when it's one of theirs.
pub proof fn a_pair_lights_two_customers(cafe: History, both: Pair, id: Size) {
  spec customer = cafe.ledger.breakfasts.get(id)?.customer
  claim if both.lives(cafe.ledger) returns lives and on_pair(cafe, lives).lit() returns lit {
    lit.has(id) == (customer == both.first or customer == both.second)
  }
}

// One life of a pair.
data Trail { apart: Strand, together: Strand, left: Strand }

fn trail(ledger: Ledger, life: Life, together: [Size], side: Side) -> Trail {
  color = pair_color(side)
  shared = Set.of(together)
  apart = life.mornings.filter(id => ledger.breakfasts[id].is_collected and not shared.has(id))
  left = life.mornings.filter(id => not ledger.breakfasts[id].is_collected)
  Trail {
    apart: Strand {
      mornings: apart,
      color,
      is_collected: true,
      shine: shine_of(life.mornings, true),
    },
    together: Strand { mornings: together, color, is_collected: true, shine: :together },
    left: Strand { mornings: left, color: frost, is_collected: false, shine: :spark },
  }
}

// Only the longer stretches get tags, or those would hide her.
pub fn on_uncollected(cafe: History) -> Spotlight {
  claim result.lit() == cafe.ledger.uncollected()

  tags = stretches(cafe.ledger).filter(stretch => stretch.mornings.size >= 10).map(stretch => {
    id = stretch.mornings[stretch.mornings.size / 2]
    Tag {
      id,
      customer: stretch.customer,
      order: cafe.ledger.breakfasts[id].order,
      text: cafe.counter_names[stretch.customer],
      color: frost,
      band: frost,
      morning_count: stretch.mornings.size,
    }
  })

  strand = Strand {
    mornings: cafe.ledger.uncollected(),
    color: frost,
    is_collected: false,
    shine: :spark,
  }

  Spotlight { strands: [strand], tags }
}

pub fn Spotlight.lit(self) -> List<Size> { @strands.flat_map(strand => strand.mornings) }

spec fn Spotlight.standing_out(self) -> [Size] {
  @strands.flat_map(strand => if strand.shine == :together { strand.mornings[..] } else { [] })
}
