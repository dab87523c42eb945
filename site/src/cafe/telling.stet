// Putting a life into words. These give only what was ordered and when, and never say why.
import ./calendar { Day, date_of, day_and_month, month_and_year, short_date }
import ./ledger { Ledger }
import ./life { Row }
import ./menu { Order }
import ./seating { seat_counts }
import ./together { Meeting, own_mornings }

// Gives "toast" or "toast, never collected".
pub fn order_and_fate(order: Order, is_collected: Bool) -> Text {
  if is_collected { menu.describe(order) } else { "{menu.describe(order)}, never collected" }
}

pub fn together(meetings: [Meeting]) -> Text {
  if meetings.is_empty() { "Never in together" } else { "{count(own_mornings(meetings))} together" }
}

// In all of these, `mornings` are ids in the ledger. There's at least one, and the oldest is first.
fn ends(ledger: Ledger, mornings: [Size]) -> (Day, Day) {
  (ledger.breakfasts[mornings[0]].day, ledger.breakfasts[mornings[mornings.size - 1]].day)
}

pub fn count(mornings: [Size]) -> Text {
  if mornings.size == 1 { "1 morning" } else { "{mornings.size.with_commas()} mornings" }
}

// Gives "283 mornings at stool 7" or "780 mornings: 455 at stool 8 and 325 at the hatch".
pub fn seats(ledger: Ledger, mornings: [Size]) -> Text {
  counts = seat_counts(ledger, mornings)
  if counts is [only] { return "{count(mornings)} at {only.seat.label}" }
  phrases = counts.map(it => "{it.count.with_commas()} at {it.seat.label}")
  "{count(mornings)}: {menu.listed(phrases)}"
}

// Gives "2014" or "2006–2011".
pub fn years(ledger: Ledger, mornings: [Size]) -> Text {
  (first, last) = ends(ledger, mornings)
  (from, to) = (date_of(first).year, date_of(last).year)
  if from == to { "{from}" } else { "{from}–{to}" }
}

// The shorter the time, the more exactly it's given.
pub fn dates(ledger: Ledger, mornings: [Size]) -> Text {
  (first, last) = ends(ledger, mornings)
  if first == last { return short_date(first) }
  if mornings.map(id => ledger.breakfasts[id].day) == yearly(first, last) {
    return "Every {day_and_month(first)}, {years(ledger, mornings)}"
  }

  if last - first < 120 { return "{short_date(first)} to {short_date(last)}" }
  "{month_and_year(first)} to {month_and_year(last)}"
}

// Gives "65 mornings · Mar 2001 to Jun 2002".
pub fn count_and_dates(ledger: Ledger, mornings: [Size]) -> Text {
  "{count(mornings)} · {dates(ledger, mornings)}"
}

fn yearly(first: Day, last: Day) -> List<Day> {
  calendar.anniversaries(first).filter(day => day <= last)
}

// How long they stayed away between two chapters, if it was long by their own habits.
pub fn absence(ledger: Ledger, before: Row, after: Row) -> Text? {
  (first, last) = ends(ledger, before.mornings)
  away = ends(ledger, after.mornings).0 - last
  usual_gap = (last - first) / before.mornings.size
  if away < 60 or away < 3 * usual_gap { return none }
  "Nothing for {calendar.rough_length(away)}"
}
