// Turns one district's totals for one year into weekly counts.
import time { Date }
import ./bulletin { Bulletin, Footnote, Row }
import ./week { Week, WeekNumber }

pub type Cases = Int where it >= 0

// What's known about one week.
pub type Figure =
  | reported(Cases)
  | no_report    // The district sent no count for it.
  | no_bulletin  // Its bulletin isn't in the archive.
  | unseparated  // The district reported, but its count can't be told from other changes.

pub fn Figure.cases(self) -> Cases? {
  if self is :reported(cases) { cases } else { none }
}

pub type Kind =
  | new          // The count for the bulletin's own week.
  | late         // The first count for an earlier week.
  | revised      // A change to an earlier week's count.
  | undated      // A footnote that names no week.
  | unplaceable  // A footnote that doesn't fit what's known of its week.
  | unexplained  // A change in the total that can't be put down to the bulletin's own week.

pub fn Kind.is_assigned(self) -> Bool { self is :new | :late | :revised }

// `week` is the week that the cases are said to belong to, even if they couldn't be put there.
pub data Change { bulletin: Week, published: Date, kind: Kind, week: WeekNumber?, cases: Int }

pub type Ledger {
  pub readonly figures: List<Figure> = [],  // Week 1 comes first.
  pub readonly unassigned: Int = 0,
  pub readonly total: Int = 0,
  pub readonly total_week: WeekNumber? = none,  // The last week for which a total was printed.
  pub readonly changes: List<Change> = [],
}
  claim @figures.sum(figure => figure.cases() else 0) + @unassigned == @total
  claim @changes.sum(change => change.cases) == @total

// `bulletins` are one year's, in the order of their weeks.
pub fn Ledger.of(district: Str, bulletins: [Bulletin]) -> Ledger {
  var ledger = Ledger {}
  for bulletin in bulletins { ledger.post(bulletin, bulletin.row(district)) }
  ledger
}

fn Ledger.post(edit self, bulletin: Bulletin, row: Row?) {
  require @figures.size < bulletin.week.number

  @figures.grow_to(bulletin.week.number - 1, :no_bulletin)
  some(printed) = row else {
    @figures.push(:no_report)
    return
  }

  current = bulletin.week.number
  gap = @gap_before(current, printed.footnotes)
  for footnote in printed.footnotes { @apply(bulletin, footnote) }

  rest = printed.total - @total
  figure = own_figure(rest, gap, printed.footnotes.has(:still_missing(current)))
  @figures.push(figure)
  @total += rest
  if figure is :reported(_) {
    @changes.push(change_in(bulletin, :new, current, rest))
  } else if rest != 0 {
    @unassigned += rest
    @changes.push(change_in(bulletin, :unexplained, none, rest))
  }

  @total_week = current
}

// What lies between a district's previous total and this one.
type Gap =
  | accounted_for  // No weeks, or only those that a footnote gives a count for or rules out.
  | silent_weeks   // Their cases may be in this total.
  | lost_bulletin  // So may its cases, and its corrections in either direction.

fn Ledger.gap_before(self, current: WeekNumber, footnotes: [Footnote]) -> Gap {
  var gap = Gap.accounted_for
  for number in (@total_week else 0) + 1..current {
    if @figures[number - 1] is :no_bulletin { return :lost_bulletin }
    if not footnotes.any(
      note => note is :late(named, _) | :still_missing(named) and named == number
    ) {
      gap = :silent_weeks
    }
  }

  gap
}

// Decides the bulletin's own week, given the change in the total that no footnote explains.
fn own_figure(rest: Int, gap: Gap, is_still_missing: Bool) -> Figure {
  if is_still_missing { return :no_report }
  match gap {
    :accounted_for if rest >= 0 => :reported(rest)
    :silent_weeks if rest == 0 => :reported(0)
    else => :unseparated
  }
}

fn Ledger.apply(edit self, bulletin: Bulletin, footnote: Footnote) {
  (kind, cases) = match footnote {
    :still_missing(_) => return
    :undated(cases) => (Kind.undated, Int(cases))
    :late(number, cases) => {
      if @figures[number - 1] is :no_report | :no_bulletin {
        @figures[number - 1] = :reported(cases)
        (Kind.late, Int(cases))
      } else {
        (Kind.unplaceable, Int(cases))
      }
    }
    :revised(number, cases) => {
      if @figures[number - 1] is :reported(had) and had + cases >= 0 {
        @figures[number - 1] = :reported(had + cases)
        (Kind.revised, Int(cases))
      } else {
        (Kind.unplaceable, Int(cases))
      }
    }
  }

  if not kind.is_assigned() { @unassigned += cases }
  @total += cases
  @changes.push(change_in(bulletin, kind, footnote.week(), cases))
}

fn change_in(bulletin: Bulletin, kind: Kind, week: WeekNumber?, cases: Int) -> Change {
  Change { bulletin: bulletin.week, published: bulletin.published, kind, week, cases }
}
