test "ribs are evenly spaced along every limb" {
  for seat in Seat.all {
    ribs = ribs_of(seat)
    for at in 1..ribs.size {
      expect ((ribs[at].center - ribs[at - 1].center).length() - rib_spacing).abs() < 0.01
    }
  }
}

test "every arm starts under her head, and tapers to a tip far from it" {
  for seat in Seat.all[1..] {
    ribs = ribs_of(seat)
    (shoulder, tip) = (ribs[0], ribs[ribs.size - 1])
    expect shoulder.center.length() < 50.0 and shoulder.half_width > 15.0
    expect tip.center.length() > 190.0 and tip.half_width < 2.0
  }
}
