import ../cafe/history

test "the dab beside each milestone was served within half a year of that new year's day" {
  breakfasts = history.thirty_years().ledger.breakfasts
  octopus = mosaic.lay_out(breakfasts)
  all = milestones(breakfasts, octopus)
  expect all.count(it => it.year == 2020) == 8
  for milestone in all {
    id = octopus.mosaic.nearest(milestone.edge, 2.0, _ => true) else panic("it's on an arm")
    expect breakfasts[id].seat == milestone.seat
    expect (breakfasts[id].day - calendar.on("{milestone.year}-01-01")).abs() < 183
  }
}
