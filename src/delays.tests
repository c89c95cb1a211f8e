import ./ledger { Kind }
import ./week { Week, WeekNumber }

// The bulletin is for the week that ends on 2026-01-25.
fn in_week_four(published: Str, kind: Kind, week: WeekNumber?, cases: Int = 1) -> Change {
  Change {
    bulletin: Week.of(2026, 4) else panic("that's a week"),
    published: time.Date.parse(published) else panic("that's a date"),
    kind,
    week,
    cases,
  }
}

expect weeks_late(in_week_four(each("2026-01-26", "2026-02-01"), :new, 4)) == 0
expect weeks_late(in_week_four("2026-02-02", :new, 4)) == 1
expect weeks_late(in_week_four("2026-01-29", :late, 1)) == 3
expect weeks_late(in_week_four("2027-01-28", :revised, 3)) == 53
expect weeks_late(in_week_four("2026-01-29", :unplaceable, 1)) is none

test "additions and withdrawals are kept apart, and a report of zero is a report" {
  var delays = Delays {}
  delays.add(in_week_four("2026-01-29", :late, 2, 0))
  delays.add(in_week_four("2026-01-29", :revised, 2, 5))
  delays.add(in_week_four("2026-01-29", :revised, 2, -3))
  delays.add(in_week_four("2026-01-29", :undated, none, -1))
  expect delays.by_weeks == [Tally {}, Tally {}, Tally { reports: 1, added: 5, withdrawn: 3 }]
  expect delays.unknown == Tally { withdrawn: 1 } and delays.net() == 1
}
