import ../cafe/ledger { Seat }
import ./laid_out { whole_sign }

expect hex(0x12_80_ff).css() == "rgb(18,128,255)"
expect Color { red: 267.0, green: 99.9, blue: -3.0 }.css() == "rgb(255,99,0)"

test "the proof of fading covers every dab, and each limb has plainly faded more for each five years" {
  set_time_limit(120s)
  (cafe, dabs) = whole_sign()
  (breakfasts, spots) = (cafe.ledger.breakfasts, dabs.spots)
  expect spots.all(spot => is_on_a_limb(spot))

  // Some years had lighter dishes, with less to lose. So this takes how far each dab has gone from
  // its own fresh paint, as a share of the way to chalk.
  for seat in Seat.all {
    var gone = [0; 6], whole_way = [0; 6]
    for id, breakfast in breakfasts {
      if breakfast.seat != seat { continue }
      period = breakfast.day * 6 / day_count
      fresh = channel(color_of(Breakfast { ..breakfast, day: day_count - 1 }, spots[id]).green)
      gone[period] += channel(color_of(breakfast, spots[id]).green) - fresh
      whole_way[period] += channel(chalk.green) - fresh
    }

    percents = List.filled_by(6, period => 100 * gone[period] / whole_way[period])
    for later in 1..6 { expect percents[later - 1] > percents[later] + 5 }
  }
}
