// How long it took for each week's cases to appear in a bulletin.
import time { Year }
import ./ledger { Change }
import ./week { weeks_in }

// What the bulletins changed at one delay.
pub data Tally { reports: Int = 0, added: Int = 0, withdrawn: Int = 0 }

pub fn Tally.net(self) -> Int { @added - @withdrawn }

// `by_weeks[n]` is for a delay of n weeks. Unassigned cases have no week, and so no known delay.
pub data Delays { by_weeks: List<Tally> = [], unknown: Tally = Tally {} }

pub fn Delays.net(self) -> Int { @by_weeks.sum(tally => tally.net()) + @unknown.net() }

// `year` is the one whose total was changed.
pub fn Delays.add(edit self, change: Change, year: Year) {
  claim @net() == old @net() + change.cases

  if weeks_late(change, year) is some(weeks) {
    @by_weeks.grow_to(weeks + 1, Tally {})
    @by_weeks[weeks].add(change)
  } else {
    @unknown.add(change)
  }
}

fn Tally.add(edit self, change: Change) {
  if change.kind is :new | :late { @reports += 1 }
  if change.cases >= 0 { @added += change.cases } else { @withdrawn -= change.cases }
}

// Publication in the seven days after a week is no delay. It goes by the date and not by the
// bulletin's number, since a postponed bulletin was no use to a forecaster until it came out.
fn weeks_late(change: Change, year: Year) -> Int? {
  if not change.kind.is_assigned() { return none }
  week = change.week else panic("an assigned change has a week")
  postponed = (time.days_between(change.bulletin.sunday, change.published) - 1) / 7
  weeks_before_its_year = if year < change.bulletin.year { weeks_in(year) } else { 0 }
  weeks_before_its_year + change.bulletin.number - week + postponed
}
