expect on("1997-01-01") == 0 and on("2026-12-31") == day_count - 1
expect long_date(on("2000-02-29")) == "Tuesday 29 February 2000"
expect short_date(on("2014-09-03")) == "3 Sep 2014"
expect clock_time(at(7, 5)) == "7:05"
expect month_number(on("1997-01-31")) == 0 and month_number(on("1998-02-01")) == 13

test "weekdays agree with the standard library's" (day: Day) {
  expect Int(weekday_of(day)) == time.days_between(date_of(day).monday(), date_of(day))
}

test "anniversaries keep their date over a leap year, and stop with the thirty years" {
  dates = anniversaries(on("2023-06-09")).map(day => short_date(day))
  expect dates == ["9 Jun 2023", "9 Jun 2024", "9 Jun 2025", "9 Jun 2026"]
}

test "lengths of time are rounded to a unit that suits them" {
  lengths = [1, 13, 47, 120, 365, 3200].map(days => rough_length(days))
  expect lengths == ["1 day", "13 days", "7 weeks", "4 months", "12 months", "9 years"]
}
