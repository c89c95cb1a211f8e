// Turns one district's totals for one year into weekly counts.
part ledger_rules

import time { Date, Year }
import ./bulletin {
  Bulletin, Footnote, Row, has_distinct_weeks, names_weeks_once, row_looks_back, stays_within,
}
import ./week { Week, WeekNumber }

pub type Cases = Int where it >= 0

// What's known about one week.
pub type Figure =
  | reported(Cases)
  | no_report    // The district sent no count for it.
  | no_bulletin  // Its bulletin isn't in the archive.
  | unseparated  // The district reported, but its count can't be told from other changes.

pub fn Figure.cases(self) -> Cases? {
  if self is :reported(cases) { cases } else { none }
}

pub type Kind =
  | new          // The count for the bulletin's own week.
  | late         // The first count for an earlier week.
  | revised      // A change to an earlier week's count.
  | undated      // A footnote that names no week.
  | unplaceable  // A footnote that doesn't fit what's known of its week.
  | unexplained  // A change in the total that can't be put down to the bulletin's own week.
  | retracted    // A change that had a week, until a footnote said that the week had no report.

pub fn Kind.is_assigned(self) -> Bool { self is :new | :late | :revised }

// `week` is the week that the cases are said to belong to, even if they couldn't be put there.
pub data Change { bulletin: Week, published: Date, kind: Kind, week: WeekNumber?, cases: Int }

pub type Ledger {
  pub readonly year: Year,
  pub readonly figures: List<Figure> = [],  // Week 1 comes first.
  pub readonly unassigned: Int = 0,
  pub readonly total: Int = 0,
  pub readonly has_total: Bool = false,         // Whether either table has printed one.
  pub readonly total_week: WeekNumber? = none,  // The year's last week that had a total.
  pub readonly changes: List<Change> = [],
  has_fallen: Bool = false,  // Whether no rise has followed an unexplained fall.
}
  claim @figures.sum(figure => figure.cases() else 0) + @unassigned == @total
  claim @changes.sum(change => change.cases) == @total

  // No case is in a week, or unassigned, without a change that says where it came from.
  claim every number in 1..=53 { cases_at(@figures, number) == assigned_to(@changes, number) }
  claim @changes.sum(change => unassigned_cases(change)) == @unassigned

  // A bulletin's own week gets only new cases, and an earlier one only corrections.
  claim every change in @changes { is_in_its_place(change, @year) }

  // A revision of last year never counts as new cases.
  claim every change in @changes { change.kind is not :new or change.bulletin.year == @year }

// `bulletins` are the year's own, and those of `next_year` may revise it. The figures run to
// `last_week`, even if the bulletins stop before it.
pub fn Ledger.of(
  district: Str,
  year: Year,
  bulletins: [Bulletin],
  next_year: [Bulletin],
  last_week: Size,
) -> Ledger {
  proved require are_for(year, bulletins, next_year, last_week)
  claim result.year == year and result.figures.size == last_week
  claim result.total == total_with_next_year(district, bulletins, next_year)
  claim result.has_total == has_total_with_next_year(district, bulletins, next_year)

  // A week is shown as reported exactly when the last bulletin to speak of it says that it was.
  claim every index, figure in result.figures {
    was_reported(figure) == is_reported_with_next_year(district, bulletins, next_year, index + 1)
  }

  // Each week has exactly the status and the count that the rules give it.
  claim follows_rules(result.figures, district, bulletins, next_year)

  var ledger = Ledger { year }
  for at, bulletin in bulletins {
    invariant ledger.total == total_in_own_year(district, bulletins[..at])
    invariant (ledger.total_week else 0) == last_total_week(district, bulletins[..at])
    invariant ledger.has_fallen == last_move_is_fall(district, bulletins[..at])
    invariant every number in (ledger.total_week else 0) + 1..=53 {
      (standing_at(ledger.figures, number) is :no_bulletin) == not has_week(bulletins[..at], number)
    }

    invariant every number in 1..=53 {
      standing_at(ledger.figures, number) == standing_in_own_year(district, bulletins[..at], number)
    }

    invariant every number in 1..=53 {
      (number <= ledger.figures.size and was_reported(ledger.figures[number - 1]))
        == is_reported_in_own_year(district, bulletins[..at], number)
    }

    ledger.post(bulletin, bulletin.row(district), bulletins[..at])
  }

  prove ledger.figures.size == (bulletins.last()?.week.number else 0)
  ledger.figures.grow_to(last_week, :no_bulletin)
  var previous: Row? = none
  for at, bulletin in next_year {
    invariant previous == last_revised_row(district, next_year[..at])
    invariant ledger.has_total == has_total_with_next_year(district, bulletins, next_year[..at])
    invariant if previous is some(row) { ledger.has_total and ledger.total == row.total }
    invariant every number in 1..=last_week {
      if previous is some(row) and accounts_for(row.footnotes, number) {
        was_reported(ledger.figures[number - 1]) == not has_denial(row.footnotes, number)
      }
    }

    invariant ledger.year == year and ledger.figures.size == last_week
    invariant ledger.total == total_with_next_year(district, bulletins, next_year[..at])
    invariant every number in 1..=last_week {
      standing_at(ledger.figures, number)
        == standing_with_next_year(district, bulletins, next_year[..at], number)
    }

    invariant every number in 1..=last_week {
      was_reported(ledger.figures[number - 1])
        == is_reported_with_next_year(district, bulletins, next_year[..at], number)
    }

    row = bulletin.last_year_row(district) else continue
    if not is_reprint(row, previous) { ledger.revise(bulletin, row) }
    previous = row
  }

  ledger
}

// Footnotes whose cases add up to 0 are taken as new, since the total can't show that they aren't.
fn is_reprint(row: Row, previous: Row?) -> Bool {
  claim result == reprints(row, previous)

  earlier = previous else return false
  row.total == earlier.total
    and row.footnotes.all(note => earlier.footnotes.has(note))
    and earlier.footnotes.all(note => row.footnotes.has(note))
    and row.footnotes.sum(note => Int(note.cases())) != 0
}

// Takes a row from next year's table of revised totals, which has no week of its own.
fn Ledger.revise(edit self, bulletin: Bulletin, row: Row) {
  proved require bulletin.week.year == @year + 1 and @figures.size <= 53
  proved require stays_within(row, @figures.size) and names_weeks_once(row)
  claim @year == old @year and @figures.size == old @figures.size
  claim @total == row.total and @has_total

  // Each week gets exactly the corrections that name it, and no share of what's unexplained.
  claim every number in 1..=@figures.size {
    standing_at(@figures, number)
      == corrected_by_row(standing_at(old @figures, number), number, row)
  }

  claim every number in 1..=@figures.size {
    was_reported(@figures[number - 1])
      == (not has_denial(row.footnotes, number)
        and (was_reported((old @figures)[number - 1]) or has_late_report(row.footnotes, number)))
  }

  // A week changes only if a footnote names it.
  claim every index, figure in old @figures {
    @figures[index] == figure or any note in row.footnotes { note.week() == index + 1 }
  }

  @apply_all(bulletin, row.footnotes)
  @add_unexplained(bulletin, row.total - @total)
  @has_total = true
}

// `earlier` are the bulletins that have been posted so far.
fn Ledger.post(edit self, bulletin: Bulletin, row: Row?, earlier: [Bulletin]) {
  proved require bulletin.week.year == @year and @figures.size < bulletin.week.number
  proved require row_looks_back(row, bulletin.week.number) and names_weeks_once(row)

  // These say exactly what's kept for the next row, and what becomes of each week.
  spec moved = if row is some(printed) { rise_from(old @total, printed) } else { 0 }
  claim @figures.size == bulletin.week.number
  claim @year == old @year and @has_total == (old @has_total or row is not none)
  claim @total == (row?.total else old @total)
  claim @total_week == if row is none { old @total_week } else { bulletin.week.number }
  claim @has_fallen == (moved < 0 or (moved == 0 and old @has_fallen))
  claim standing(@figures[@figures.size - 1])
    == own_standing(row, bulletin.week.number, (old self).lead_up(bulletin, row, earlier))
  claim every number in 1..bulletin.week.number {
    standing_at(@figures, number)
      == corrected_by_row(standing_at(old @figures, number), number, row)
  }

  // The last two check the weeks from another side, to catch a slip that the code shares with
  // `own_standing` or `corrected_by_row`. A week has a report if one was shown and isn't denied.
  claim every number in 1..=53 {
    (number <= @figures.size and was_reported(@figures[number - 1]))
      == (not denies_report(row, number)
        and ((number <= old @figures.size and was_reported((old @figures)[number - 1]))
          or shows_report(bulletin, row, number)))
  }

  // An earlier week changes only if a footnote names it.
  claim every index, figure in old @figures {
    @figures[index] == figure
      or (row is some(printed) and any note in printed.footnotes { note.week() == index + 1 })
  }

  @figures.grow_to(bulletin.week.number - 1, :no_bulletin)
  some(printed) = row else {
    @figures.push(:no_report)
    return
  }

  rise = @rise_to(printed)
  figure = @own_figure(bulletin, printed, earlier)
  @apply_all(bulletin, printed.footnotes)
  @figures.push(figure)
  if figure is :reported(cases) {
    @total += cases
    @changes.push(change_in(bulletin, :new, bulletin.week.number, cases))
  } else {
    @add_unexplained(bulletin, rise)
  }

  // A fall in any week, even one marked N, may leave the total too low until it next moves.
  if rise != 0 { @has_fallen = rise < 0 }
  @has_total = true
  @total_week = bulletin.week.number
}

// The change in the total that the row's footnotes don't explain. A fall is negative.
fn Ledger.rise_to(self, row: Row) -> Int {
  row.total - @total - row.footnotes.sum(note => Int(note.cases()))
}

// Decides whether a row's own week gets a count. It goes by the earlier weeks as they stand before
// the row's footnotes are applied.
fn Ledger.own_figure(self, bulletin: Bulletin, row: Row, earlier: [Bulletin]) -> Figure {
  proved require @figures.size == bulletin.week.number - 1

  // This is the exact claim, and covers every case below.
  claim standing(result)
    == own_standing(row, bulletin.week.number, @lead_up(bulletin, row, earlier))

  // The other three check it from another side, without `own_standing`. No footnote's cases are
  // counted as new.
  claim if result is :reported(cases) {
    cases == row.total - @total - row.footnotes.sum(note => footnoted_cases(note))
  }

  // A week is never given cases that could belong to an earlier one that had no total.
  claim if result is :reported(cases) and cases > 0 {
    every number in (@total_week else 0) + 1..bulletin.week.number {
      any note in row.footnotes { note.week() == number }
    }
  }

  // A total that hasn't moved since last week is a report of zero.
  claim if @total_week == bulletin.week.number - 1
      and row.total == @total
      and row.footnotes.is_empty() {
    result == :reported(0)
  }

  current = bulletin.week.number
  if row.footnotes.has(:still_missing(current)) { return :no_report }

  // A lost bulletin may have had corrections in either direction, so even no rise shows nothing.
  first_silent = (@total_week else 0) + 1
  for number in first_silent..current {
    if @figures[number - 1] is :no_bulletin { return :unseparated }
  }

  if @contradicts_later_copy(row, bulletin, earlier) { return :unseparated }

  // A total that fell may have been too low, so the next rise may only be making that up.
  rise = @rise_to(row)
  if rise == 0 { return :reported(0) }
  if rise < 0 or @has_fallen { return :unseparated }

  // The rise may hold a silent week's cases, unless a footnote gives its count or rules it out.
  for number in first_silent..current {
    is_accounted_for =
      row.footnotes.any(note => note is :late(named, _) | :still_missing(named) and named == number)
    if not is_accounted_for { return :unseparated }
  }

  :reported(rise)
}

// A row that contradicts one wasn't built on the copy, so the change in its total isn't its week's
// count.
fn Ledger.contradicts_later_copy(self, row: Row, bulletin: Bulletin, earlier: [Bulletin]) -> Bool {
  claim result
    == contradicts_later_copy(row, bulletin, earlier, @figures.map(figure => standing(figure)))

  row.footnotes.any(note => {
    number = note.week() else return false
    had = @figures.get(number - 1)?.cases() else return false
    is_contradiction = if note is :revised(_, cases) { had + cases < 0 } else { had > 0 }
    is_contradiction and earlier.any(other => {
      other.week.number == number and other.reissued is some(day) and day > bulletin.issued()
    })
  })
}

fn Ledger.apply_all(edit self, bulletin: Bulletin, footnotes: [Footnote]) {
  proved require can_correct(bulletin, @year, @figures.size) and has_distinct_weeks(footnotes)
  proved require every footnote in footnotes {
    if footnote is :late(number, _) | :revised(number, _) { number <= @figures.size }
  }

  claim @year == old @year and @has_total == old @has_total and @total_week == old @total_week
  claim @has_fallen == old @has_fallen
  claim @total == old @total + footnotes.sum(note => footnoted_cases(note))
  claim @figures.size == old @figures.size
  claim every index, figure in old @figures {
    @figures[index] == figure or any note in footnotes { note.week() == index + 1 }
  }

  claim every number in 1..=@figures.size {
    standing_at(@figures, number)
      == corrected_by_all(standing_at(old @figures, number), number, footnotes)
  }

  claim every number in 1..=@figures.size {
    was_reported(@figures[number - 1])
      == (not has_denial(footnotes, number)
        and (was_reported((old @figures)[number - 1]) or has_late_report(footnotes, number)))
  }

  for at, footnote in footnotes {
    invariant every number in 1..=@figures.size {
      was_reported(@figures[number - 1])
        == (not has_denial(footnotes[..at], number)
          and (was_reported((old @figures)[number - 1])
            or has_late_report(footnotes[..at], number)))
    }

    @apply(bulletin, footnote)
  }
}

fn Ledger.apply(edit self, bulletin: Bulletin, footnote: Footnote) {
  proved require can_correct(bulletin, @year, @figures.size)
  proved require if footnote is :late(number, _) | :revised(number, _) { number <= @figures.size }
  claim @total == old @total + footnoted_cases(footnote)
  claim @figures.size == old @figures.size
  claim every index, figure in old @figures {
    @figures[index] == figure or footnote.week() == index + 1
  }

  claim every number in 1..=@figures.size {
    standing_at(@figures, number) == corrected(standing_at(old @figures, number), number, footnote)
  }

  claim if footnote is :late(number, cases) {
    number <= @figures.size
      and @figures[number - 1]
        == if (old @figures)[number - 1] is :unseparated | :reported(1..) {
          (old @figures)[number - 1]
        } else {
          :reported(cases)
        }
  }

  claim if footnote is :revised(number, cases)
      and (old @figures)[number - 1] is :reported(had)
      and had + cases >= 0 {
    @figures[number - 1] is :reported(now) and now == had + cases
  }

  (kind, cases) = match footnote {
    :still_missing(number) => {
      if number <= @figures.size { @retract(number) }
      return
    }
    :undated(cases) => (Kind.undated, Int(cases))
    :late(number, cases) => {
      // The footnote says that the week had no count, so a zero there wasn't a report.
      if @figures[number - 1] == :reported(0) { @retract(number) }
      if @figures[number - 1] is :no_report | :no_bulletin {
        @figures[number - 1] = :reported(cases)
        (Kind.late, Int(cases))
      } else {
        (Kind.unplaceable, Int(cases))
      }
    }
    :revised(number, cases) => {
      if @figures[number - 1] is :reported(had) and had + cases >= 0 {
        @figures[number - 1] = :reported(had + cases)
        (Kind.revised, Int(cases))
      } else {
        (Kind.unplaceable, Int(cases))
      }
    }
  }

  if not kind.is_assigned() { @unassigned += cases }
  @total += cases
  @changes.push(change_in(bulletin, kind, footnote.week(), cases))
}

// What looked like a report wasn't one, as when a silent district's total was printed again. Any
// cases that the week was given are still in the total, so they become unassigned.
fn Ledger.retract(edit self, number: WeekNumber) {
  if @figures[number - 1] is :no_report | :no_bulletin { return }
  @unassigned += @figures[number - 1].cases() else 0
  @figures[number - 1] = :no_report
  for edit change in @changes {
    if change.kind.is_assigned() and change.week == number { change.kind = :retracted }
  }
}

fn Ledger.add_unexplained(edit self, bulletin: Bulletin, cases: Int) {
  proved require @year <= bulletin.week.year <= @year + 1

  if cases == 0 { return }
  @total += cases
  @unassigned += cases
  @changes.push(change_in(bulletin, :unexplained, none, cases))
}

fn change_in(bulletin: Bulletin, kind: Kind, week: WeekNumber?, cases: Int) -> Change {
  Change { bulletin: bulletin.week, published: bulletin.published, kind, week, cases }
}
