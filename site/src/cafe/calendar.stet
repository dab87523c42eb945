// The café's thirty years, and how their dates and times are written.
import time { Date }

pub const first_year = 1997
pub const last_year = 2026
pub const day_count = 10_957

// Days are counted from the opening, so that they can be compared and subtracted.
pub type Day = Int where 0 <= it < day_count

// A time of day, in minutes after midnight.
pub type Minute = Int where 0 <= it < 24 * 60

pub table Weekday | label: Str {
  monday          | "Monday"
  tuesday         | "Tuesday"
  wednesday       | "Wednesday"
  thursday        | "Thursday"
  friday          | "Friday"
  saturday        | "Saturday"
  sunday          | "Sunday"
}

const opening = Date { year: first_year, month: 1, day: 1 }

pub fn date_of(day: Day) -> Date { Date.from_day_number(opening.day_number() + day) }

// Reads a date that's written in the source, such as "2004-06-09".
pub fn on(text: Str) -> Day {
  date = Date.parse(text) else panic("that isn't a date")
  Day.of(time.days_between(opening, date)) else panic("that isn't in the thirty years")
}

pub fn at(hour: Int, minute: Int) -> Minute { hour * 60 + minute }

// The café opened on a Wednesday.
pub fn weekday_of(day: Day) -> Weekday { Weekday.all[(day + 2) % 7] }

// How many whole months the café had been open.
pub fn month_number(day: Day) -> Int {
  date = date_of(day)
  (date.year - first_year) * 12 + date.month - 1
}

pub proof fn months_never_go_back(earlier: Day, later: Day) {
  require earlier <= later
  claim month_number(earlier) <= month_number(later)
}

// The same date in each year, from this day to the end of the thirty years.
pub fn anniversaries(first: Day) -> List<Day> {
  var days = List<Day>()
  for years in 0..=last_year - first_year {
    date = date_of(first).plus_months(12 * years) else break
    days.push(Day.of(time.days_between(opening, date)) else break)
  }

  days
}

fn month_name(day: Day) -> Str { time.month_names[date_of(day).month - 1] }

pub fn day_and_month(day: Day) -> Text { "{date_of(day).day} {month_name(day)}" }

pub fn month_and_year(day: Day) -> Text { "{month_name(day).first_bytes(3)} {date_of(day).year}" }

pub fn short_date(day: Day) -> Text { "{date_of(day).day} {month_and_year(day)}" }

pub fn long_date(day: Day) -> Text {
  "{weekday_of(day).label} {day_and_month(day)} {date_of(day).year}"
}

pub fn clock_time(minute: Minute) -> Text { "{minute / 60}:{(minute % 60).zero_pad(2)}" }

// A number of days as someone would say it, to the nearest week, month or year.
pub fn rough_length(days: Int) -> Text {
  if days < 14 { return days.with_noun("day", "days") }
  if days < 91 { return "{(days + 3) / 7} weeks" }
  if days < 700 { return "{(days * 12 + 182) / 365} months" }
  "{(days + 182) / 365} years"
}
