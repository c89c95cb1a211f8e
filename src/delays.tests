import ./ledger { Kind }
import ./week { Week, WeekNumber }

// The bulletin is for the week that ends on 2026-01-25.
fn in_week_four(published: Str, kind: Kind, week: WeekNumber?, cases: Int = 1) -> Change {
  Change {
    bulletin: Week.of(2026, 4) else panic("that's a week"),
    published: time.Date.parse(published) else panic("that's a date"),
    kind,
    week,
    cases,
  }
}

expect weeks_late(in_week_four(each("2026-01-26", "2026-02-01"), :new, 4), 2026) == 0
expect weeks_late(in_week_four("2026-02-02", :new, 4), 2026) == 1
expect weeks_late(in_week_four("2026-01-29", :late, 1), 2026) == 3
expect weeks_late(in_week_four("2027-01-28", :revised, 3), 2026) == 53
expect weeks_late(in_week_four("2026-01-29", :unplaceable, 1), 2026) is none

test "a revision's delay counts from the end of its week, in a year of any length" (
  year: Year,
  number: WeekNumber,
  printed_in: WeekNumber,
  days: u8,
) {
  named = Week.of(year, each(number, weeks_in(year))) else return
  bulletin = Week.of(Year.of(year + 1) else return, printed_in) else return
  published = bulletin.sunday.plus_days(Int(days) + 1) else return
  change = Change { bulletin, published, kind: :revised, week: named.number, cases: 1 }
  expect weeks_late(change, year) == (time.days_between(named.sunday, published) - 1) / 7
}

expect weeks_late(in_week_four("2026-01-29", :late, 52), 2025) == 4

test "additions and withdrawals are kept apart, and a report of zero is a report" {
  var delays = Delays {}
  delays.add(in_week_four("2026-01-29", :late, 2, 0), 2026)
  delays.add(in_week_four("2026-01-29", :revised, 2, 5), 2026)
  delays.add(in_week_four("2026-01-29", :revised, 2, -3), 2026)
  delays.add(in_week_four("2026-01-29", :undated, none, -1), 2026)
  expect delays.by_weeks == [Tally {}, Tally {}, Tally { reports: 1, added: 5, withdrawn: 3 }]
  expect delays.unknown == Tally { withdrawn: 1 } and delays.net() == 1
}
