// Why shading can't make older paint look fresher. Each coat narrows its lead, and none closes it.
part of pigment

// An older dab's color and a newer one's, at one stage of their shading.
type Pair = (Color, Color)

spec fn is_in_gamut(color: Color, slack: F64) -> Bool {
  -slack <= color.red <= 255.0 + slack
    and -slack <= color.green <= 255.0 + slack
    and -slack <= color.blue <= 255.0 + slack
}

// `slack` is how far rounding might have taken a channel outside 0 to 255.
spec fn leads_by(pair: Pair, margin: F64, slack: F64) -> Bool {
  is_in_gamut(pair.0, slack) and is_in_gamut(pair.1, slack) and is_paler_by(pair.0, pair.1, margin)
}

spec fn coated(pair: Pair, coat: Color, amount: F64) -> Pair {
  (pair.0.toward(coat, amount), pair.1.toward(coat, amount))
}

proof fn fading_pales(dish: Item, older: Day, newer: Day) {
  require older < newer
  claim leads_by((faded(dish, older), faded(dish, newer)), 3e-3, 1.0)
}

proof fn a_coat_keeps_the_lead(pair: Pair, coat: Color, amount: F64, margin: F64, slack: F64) {
  require 1e-7 <= margin <= 1.0 and 0.0 <= slack <= 10.0
  require leads_by(pair, margin, slack) and is_in_gamut(coat, 0.0) and 0.0 <= amount <= 0.8
  claim leads_by(coated(pair, coat, amount), margin * 0.19, slack + 1.0)
}

proof fn arms_keep_the_lead(pair: Pair, spot: Spot) {
  require leads_by(pair, 3e-3, 1.0) and is_on_a_limb(spot)
  claim leads_by((on_arm(pair.0, spot), on_arm(pair.1, spot)), 2e-8, 10.0)

  parted = ((spot.along - 30.0) / 50.0).clamp(0.0, 1.0)
  rounding = parted * 0.34 * squared(spot.across - 0.2)
  a_coat_keeps_the_lead(pair, shadow, rounding, 3e-3, 1.0)
  rounded = coated(pair, shadow, rounding)
  a_coat_keeps_the_lead(rounded, shadow, 0.3, 3e-4, 2.0)
  a_coat_keeps_the_lead(rounded, cream, 0.7, 3e-4, 2.0)
  a_coat_keeps_the_lead(rounded, shadow, 0.22, 3e-4, 2.0)
}

proof fn the_head_keeps_the_lead(pair: Pair, spot: Spot) {
  require leads_by(pair, 3e-3, 1.0) and is_on_a_limb(spot)
  claim leads_by((on_head(pair.0, spot), on_head(pair.1, spot)), 2e-8, 10.0)

  at = lattice.center_of(spot.cell)
  prove at.x.abs() <= 1000.0 and at.y.abs() <= 1000.0
  clear_of_arms = ((spot.along - 35.0) / 35.0).clamp(0.0, 1.0)
  rounding = clear_of_arms * 0.26 * squared(squared(spot.across + 0.12))
  a_coat_keeps_the_lead(pair, shadow, rounding, 3e-3, 1.0)
  rounded = coated(pair, shadow, rounding)

  shine = 0.5 * glow(at, Point(-34.0, -148.0), 34.0)
  a_coat_keeps_the_lead(rounded, cream, shine, 3e-4, 2.0)
  shining = coated(rounded, cream, shine)

  (left, right) = (cheek(at, anatomy.eyes[0]), cheek(at, anatomy.eyes[1]))
  a_coat_keeps_the_lead(shining, blush, left, 3e-5, 3.0)
  half_blushing = coated(shining, blush, left)
  a_coat_keeps_the_lead(half_blushing, blush, right, 3e-6, 4.0)
  a_coat_keeps_the_lead(coated(half_blushing, blush, right), shadow, 0.24, 3e-7, 5.0)
}

proof fn brushwork_keeps_the_lead(pair: Pair, strength: F64) {
  require leads_by(pair, 2e-8, 10.0) and 0.9 <= strength <= 1.1
  claim leads_by((pair.0 * strength, pair.1 * strength), 1e-8, 50.0)
}

proof fn levels_keep_their_order(higher: F64, lower: F64) {
  require -50.0 <= lower <= higher <= 305.0
  claim channel(higher) >= channel(lower)
}
