// The ways to pick, pair and filter, and what the sign shows because of them.
import ./cafe/life { Life, life_of }
import ./cafe/pair { TwoLives }
import ./choice { Filter }
import ./sign/camera { Shot, reading_scale }
import ./sign/spotlight { Spotlight, on_life, on_pair, on_uncollected }
import ./sign/tags
import ./sign/wording
import ./viewpoint
import ./world

// This counts every choice of a breakfast or a partner, even one that changes nothing, so that
// anything that waits to choose can tell when it has been overruled.
pub var choices_made = 0

live customer = choice.picked.map(id => world.breakfast(id).customer)
pub live story: Life? = @customer.map(who => life_of(world.cafe.ledger, who))

pub live lives: TwoLives? = choice.paired.map(both => both.lives(world.cafe.ledger))

// In a pair, this is the one whose slip isn't showing.
pub live partner: Size? = if choice.paired is some(both) and @customer is some(who) {
  both.other_than(who)
} else {
  none
}

pub live lights = if @lives is some(lives) {
  on_pair(world.cafe, lives)
} else if @story is some(story) {
  on_life(world.cafe, story)
} else if choice.filter == :uncollected {
  on_uncollected(world.cafe)
} else {
  Spotlight {}
}

pub live lit = Set.of(@lights.lit())

// The page tests check this after every event, since no proof follows the live values above.
tested claim @lit == match choice.picked {
  some(_) if choice.paired is some(both) =>
    Set.of(world.cafe.ledger.mornings_of(both.first) + world.cafe.ledger.mornings_of(both.second))
  some(id) => Set.of(world.cafe.ledger.mornings_of(world.cafe.ledger.breakfasts[id].customer))
  none if choice.filter == :uncollected => Set.of(world.cafe.ledger.uncollected())
  none => Set<Size>()
}

live tag_scale = viewpoint.camera.fitting_scale() / viewpoint.camera.tag_unit()
live tied_tags = tags.tie(@lights, world.octopus.mosaic, @tag_scale)

live zoomed_tag_scale = viewpoint.camera.scale() / viewpoint.camera.tag_unit()

pub live shown_tags = tags.retie(@tied_tags, @lights, world.octopus.mosaic, @zoomed_tag_scale)

pub live words = if @lives is some(lives) {
  wording.pairing(world.cafe, lives)
} else if @story is some(story) and choice.picked is some(id) {
  wording.advertising(world.cafe, story, id)
} else if choice.filter == :uncollected {
  wording.waiting(@lit.size)
} else {
  wording.everyday
}

pub fn pick(id: Size?) {
  @choices_made += 1
  choice.set_picked(id)
}

// Keeps the slip, and lights this customer too, or with none, drops whoever was.
pub fn pair_with(who: Size?) {
  @choices_made += 1
  choice.set_partner(who)
}

pub fn filter_by(wanted: Filter) {
  choice.set_filter(wanted)
  pick(none)
  viewpoint.show_all()
}

// Picks a breakfast, and goes close enough to see its plate.
pub fn visit(id: Size, scale: F64 = reading_scale) {
  pick(id)
  viewpoint.fly_to(Shot { center: world.center_of(id), scale }, time: 1800ms)
}

// Picks a breakfast, and keeps it in view without going any closer.
pub fn turn_to(id: Size) {
  pick(id)
  viewpoint.pan_to(world.center_of(id))
}

// Picks the first morning on which they had their usual, and draws back to show the whole trail.
pub fn introduce(who: Size) {
  theirs = life_of(world.cafe.ledger, who)
  usual = theirs.usual()
  pick(theirs.mornings.first_where(id => world.breakfast(id).order == usual))
  viewpoint.show_all()
}
