// The terms that the ledger's claims are stated in. They say what the rules in README.md and
// NOTES.md make of a year's bulletins, and are kept apart from the code so that one slip can't
// change both.
//
// Each section begins with its main term. A name that ends `in_own_year` goes by the year's own
// bulletins alone, and one that ends `with_next_year` counts the next year's revised totals too.
part of ledger

// ---- Each week's status and count ----

// Whether each week has exactly the status and the count that the bulletins give it.
pub spec fn follows_rules(
  figures: [Figure],
  district: Str,
  bulletins: [Bulletin],
  next_year: [Bulletin],
) -> Bool {
  figures.size >= (bulletins.last()?.week.number else 0) and every index, figure in figures {
    standing(figure) == standing_with_next_year(district, bulletins, next_year, index + 1)
  }
}

// What the year's own bulletins said of a week, with each of next year's corrections.
spec fn standing_with_next_year(
  district: Str,
  bulletins: [Bulletin],
  next_year: [Bulletin],
  number: Int,
) -> Standing {
  last = next_year.last() else return standing_in_own_year(district, bulletins, number)
  earlier = next_year[..next_year.size - 1]
  was = standing_with_next_year(district, bulletins, earlier, number)
  row = last.last_year_row(district)
  if reprints(row, last_revised_row(district, earlier)) { return was }
  corrected_by_row(was, number, row)
}

// What a year's bulletins say of one week: what its own bulletin did, with each later correction.
spec fn standing_in_own_year(district: Str, bulletins: [Bulletin], number: Int) -> Standing {
  last = bulletins.last() else return :no_bulletin
  earlier = bulletins[..bulletins.size - 1]
  row = last.row(district)
  if number > last.week.number { return :no_bulletin }
  if number < last.week.number {
    return corrected_by_row(standing_in_own_year(district, earlier, number), number, row)
  }

  total_week = last_total_week(district, earlier)
  own_standing(row, last.week.number, LeadUp {
    total: total_in_own_year(district, earlier),
    total_week,
    has_lost_bulletin: any between in total_week + 1..number { not has_week(earlier, between) },
    has_fallen: last_move_is_fall(district, earlier),
    contradicts_later_copy: contradicts_later_copy(
      row,
      last,
      earlier,
      range_list(1, 54).map(named => standing_in_own_year(district, earlier, named)),
    ),
  })
}

// A Figure whose count has no upper limit.
spec type Standing = reported(Int) | no_report | no_bulletin | unseparated

spec fn standing(figure: Figure) -> Standing {
  match figure {
    :reported(cases) => :reported(cases)
    :no_report => :no_report
    :no_bulletin => :no_bulletin
    :unseparated => :unseparated
  }
}

// A week that the ledger hasn't reached has no bulletin yet.
spec fn standing_at(figures: [Figure], number: Int) -> Standing {
  if 1 <= number <= figures.size { standing(figures[number - 1]) } else { :no_bulletin }
}

// ---- A row's own week ----

// What a row says of its own week.
spec fn own_standing(row: Row?, current: WeekNumber, lead_up: LeadUp) -> Standing {
  printed = row else return :no_report
  if printed.footnotes.has(:still_missing(current)) { return :no_report }
  if lead_up.has_lost_bulletin or lead_up.contradicts_later_copy { return :unseparated }

  rise = rise_from(lead_up.total, printed)
  is_all_its_own = not lead_up.has_fallen
    and every number in lead_up.total_week + 1..current { accounts_for(printed.footnotes, number) }
  if rise == 0 or (rise > 0 and is_all_its_own) { :reported(rise) } else { :unseparated }
}

// What has led up to a row, as far as its own week depends on that.
spec data LeadUp {
  total: Int,                    // The district's previous total, or 0.
  total_week: Int,               // The week of that total, or 0.
  has_lost_bulletin: Bool,       // Whether a bulletin since then is missing.
  has_fallen: Bool,              // Whether no rise has followed an unexplained fall.
  contradicts_later_copy: Bool,  // Whether one of the row's footnotes does.
}

// The lead-up as a ledger has kept it. `standing_in_own_year` finds it from the bulletins alone.
spec fn Ledger.lead_up(self, bulletin: Bulletin, row: Row?, earlier: [Bulletin]) -> LeadUp {
  total_week = @total_week else 0
  LeadUp {
    total: @total,
    total_week,
    has_lost_bulletin: any number in total_week + 1..bulletin.week.number {
      standing_at(@figures, number) is :no_bulletin
    },
    has_fallen: @has_fallen,
    contradicts_later_copy: contradicts_later_copy(
      row,
      bulletin,
      earlier,
      @figures.map(figure => standing(figure)),
    ),
  }
}

// How far a row has risen from the district's previous total, less its footnotes' cases.
spec fn rise_from(total: Int, row: Row) -> Int {
  row.total - total - row.footnotes.sum(note => footnoted_cases(note))
}

// Whether a footnote gives a silent week's count, or says that it isn't in the total.
spec fn accounts_for(footnotes: [Footnote], number: Int) -> Bool {
  has_late_report(footnotes, number) or has_denial(footnotes, number)
}

// This is 0 if the district has had no total.
spec fn last_total_week(district: Str, bulletins: [Bulletin]) -> Int {
  last = bulletins.last() else return 0
  if last.row(district) is not none { return last.week.number }
  last_total_week(district, bulletins[..bulletins.size - 1])
}

spec fn has_week(bulletins: [Bulletin], number: Int) -> Bool {
  any bulletin in bulletins { bulletin.week.number == number }
}

// Whether the district's total has had an unexplained fall, and no rise since.
spec fn last_move_is_fall(district: Str, bulletins: [Bulletin]) -> Bool {
  last = bulletins.last() else return false
  earlier = bulletins[..bulletins.size - 1]
  row = last.row(district) else return last_move_is_fall(district, earlier)
  rise = rise_from(total_in_own_year(district, earlier), row)
  rise < 0 or (rise == 0 and last_move_is_fall(district, earlier))
}

// Whether one of a row's footnotes contradicts a week that has a later copy. `weeks` has
// each one as it stood before the row, from week 1 on.
spec fn contradicts_later_copy(
  row: Row?,
  bulletin: Bulletin,
  earlier: [Bulletin],
  weeks: [Standing],
) -> Bool {
  row is some(printed) and any note in printed.footnotes {
    note.week() is some(named)
      and has_later_copy(earlier, named, bulletin)
      and contradicts(note, weeks.get(named - 1) else :no_bulletin)
  }
}

// Whether `earlier` has a copy for week `number` that came out on a later day than `bulletin`.
spec fn has_later_copy(earlier: [Bulletin], number: Int, bulletin: Bulletin) -> Bool {
  any other in earlier {
    other.week.number == number
      and other.reissued is some(day)
      and day > (bulletin.reissued else bulletin.published)
  }
}

// Whether a footnote can't be right if its week had this standing.
spec fn contradicts(footnote: Footnote, was: Standing) -> Bool {
  was is :reported(had) and match footnote {
    :late(_, _) | :still_missing(_) => had > 0
    :revised(_, cases) => had + cases < 0
    :undated(_) => false
  }
}

// ---- Corrections to earlier weeks ----

spec fn corrected_by_row(was: Standing, number: Int, row: Row?) -> Standing {
  if row is some(printed) { corrected_by_all(was, number, printed.footnotes) } else { was }
}

spec fn corrected_by_all(was: Standing, number: Int, footnotes: [Footnote]) -> Standing {
  last = footnotes.last() else return was
  corrected(corrected_by_all(was, number, footnotes[..footnotes.size - 1]), number, last)
}

// What a footnote makes of week `number`.
spec fn corrected(was: Standing, number: Int, footnote: Footnote) -> Standing {
  match footnote {
    :late(named, cases) if named == number and was is :no_report | :no_bulletin | :reported(0) =>
      :reported(cases)
    :revised(named, cases) if named == number and was is :reported(had) and had + cases >= 0 =>
      :reported(had + cases)
    :still_missing(named) if named == number and was is :reported(_) | :unseparated => :no_report
    else => was
  }
}

// Whether a row has the same total and footnotes as the one before, and their cases aren't 0.
spec fn reprints(row: Row?, previous: Row?) -> Bool {
  row is some(second)
    and previous is some(first)
    and second.total == first.total
    and (every note in first.footnotes { second.footnotes.has(note) })
    and (every note in second.footnotes { first.footnotes.has(note) })
    and second.footnotes.sum(note => footnoted_cases(note)) != 0
}

spec fn last_revised_row(district: Str, next_year: [Bulletin]) -> Row? {
  last = next_year.last() else return none
  last.last_year_row(district) else last_revised_row(district, next_year[..next_year.size - 1])
}

// ---- Totals ----

// The last total in next year's tables of revised totals, or else the year's own last one.
pub spec fn total_with_next_year(
  district: Str,
  bulletins: [Bulletin],
  next_year: [Bulletin],
) -> Int {
  last = next_year.last() else return total_in_own_year(district, bulletins)
  last.last_year_row(district)?.total
    else total_with_next_year(district, bulletins, next_year[..next_year.size - 1])
}

spec fn total_in_own_year(district: Str, bulletins: [Bulletin]) -> Int {
  last = bulletins.last() else return 0
  last.row(district)?.total else total_in_own_year(district, bulletins[..bulletins.size - 1])
}

spec fn has_total_with_next_year(
  district: Str,
  bulletins: [Bulletin],
  next_year: [Bulletin],
) -> Bool {
  (any bulletin in bulletins { bulletin.row(district) is not none })
    or any bulletin in next_year { bulletin.last_year_row(district) is not none }
}

spec fn footnoted_cases(footnote: Footnote) -> Int {
  match footnote {
    :late(_, cases) => cases
    :revised(_, cases) | :undated(cases) => cases
    :still_missing(_) => 0
  }
}

// ---- Whether a week was reported, found without its standing as a check on that ----

// A revised total is no report for any week, though its footnotes can show one or deny one.
spec fn is_reported_with_next_year(
  district: Str,
  bulletins: [Bulletin],
  next_year: [Bulletin],
  number: Int,
) -> Bool {
  last = next_year.last() else return is_reported_in_own_year(district, bulletins, number)
  row = last.last_year_row(district)
  if denies_report(row, number) { return false }
  (row is some(printed) and has_late_report(printed.footnotes, number))
    or is_reported_with_next_year(district, bulletins, next_year[..next_year.size - 1], number)
}

// The last bulletin to say whether a district reported for a week is the one to believe.
spec fn is_reported_in_own_year(district: Str, bulletins: [Bulletin], number: Int) -> Bool {
  last = bulletins.last() else return false
  if denies_report(last.row(district), number) { return false }
  shows_report(last, last.row(district), number)
    or is_reported_in_own_year(district, bulletins[..bulletins.size - 1], number)
}

spec fn was_reported(figure: Figure) -> Bool { figure is :reported(_) | :unseparated }

// Whether a bulletin shows that the district sent a report for a week.
spec fn shows_report(bulletin: Bulletin, row: Row?, number: Int) -> Bool {
  (bulletin.week.number == number and reports_own_week(bulletin, row))
    or (row is some(printed) and has_late_report(printed.footnotes, number))
}

// Whether a row stands for a report on its bulletin's own week.
spec fn reports_own_week(bulletin: Bulletin, row: Row?) -> Bool {
  row is some(printed) and not printed.footnotes.has(:still_missing(bulletin.week.number))
}

// Whether a row says that the district has sent no report for a week.
spec fn denies_report(row: Row?, number: Int) -> Bool {
  row is some(printed) and has_denial(printed.footnotes, number)
}

spec fn has_late_report(footnotes: [Footnote], number: Int) -> Bool {
  any footnote in footnotes { footnote is :late(named, _) and named == number }
}

spec fn has_denial(footnotes: [Footnote], number: Int) -> Bool {
  any footnote in footnotes { footnote is :still_missing(named) and named == number }
}

// ---- The list of changes ----

spec fn cases_at(figures: [Figure], number: Int) -> Int {
  if standing_at(figures, number) is :reported(cases) { cases } else { 0 }
}

spec fn assigned_to(changes: [Change], number: Int) -> Int {
  changes.sum(change => {
    if change.kind is :new | :late | :revised and change.week == number { change.cases } else { 0 }
  })
}

spec fn unassigned_cases(change: Change) -> Int {
  if change.kind is :undated | :unplaceable | :unexplained | :retracted { change.cases } else { 0 }
}

spec fn is_in_its_place(change: Change, year: Int) -> Bool {
  printed_in = (change.bulletin.year, change.bulletin.number)
  year <= change.bulletin.year <= year + 1 and match change.kind {
    :new => change.week is some(named) and (year, named) == printed_in
    :late | :revised | :unplaceable => change.week is some(named) and (year, named) < printed_in
    :undated | :unexplained => change.week is none
    :retracted => change.week is some(named) and (year, named) <= printed_in
  }
}

// ---- The bulletins that a ledger may be given ----

// Whether these are a year's bulletins and the next year's, and name no week after `last_week`.
pub spec fn are_for(
  year: Year,
  bulletins: [Bulletin],
  next_year: [Bulletin],
  last_week: Int,
) -> Bool {
  in_week_order(bulletins)
    and (every own in bulletins { own.week.year == year and own.week.number <= last_week })
    and (every later in next_year { later.week.year == year + 1 })
    and (next_year.is_empty() or last_week == week.weeks_in(year))
}

pub spec fn in_week_order(bulletins: [Bulletin]) -> Bool {
  every later, second in bulletins {
    every first in bulletins[..later] { first.week.number < second.week.number }
  }
}

// Whether a bulletin comes just after a year's first `weeks`, or else in the next year.
spec fn can_correct(bulletin: Bulletin, year: Int, weeks: Int) -> Bool {
  (bulletin.week.year == year and bulletin.week.number == weeks + 1)
    or (bulletin.week.year == year + 1 and weeks <= 53)
}
