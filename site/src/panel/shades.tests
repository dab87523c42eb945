import ../cafe/history

expect for_style(Color { red: 116.5, green: 215.85, blue: 18.4 }) == colors.rgb(117, 216, 18)

test "in every life, a change of order is a plain change of shade on the chart" {
  set_time_limit(120s)
  cafe = history.thirty_years()
  for customer in 0..cafe.names.size {
    story = life.life_of(cafe.ledger, customer)
    rows = story.chapters.filter(it => it.is_collected)
    for side in Side.all {
      for at in 1..rows.size {
        step = shade(story, rows[at], side) - shade(story, rows[at - 1], side)
        is_plain = step.red.abs() + step.green.abs() + step.blue.abs() > 50.0
        expect is_plain == (rows[at].order != rows[at - 1].order)
      }
    }
  }
}
