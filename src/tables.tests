// Checks the rules on the printed tables, for bulletins that needn't make sense: their totals rise
// and fall at random, their footnotes may not fit, and some are missing or postponed.
import time { Date }
import ./samples { printed, reissued }
import ./week { Week }

type Few = Int where 0 <= it <= 5
type Code = late(Few, Few) | revised(Few, Few) | undated(Few) | still_missing(Few)
type Listing = unlisted | silent | total(Few, Code?)
type Revision { total: Few, code: Code? }

type Issue {
  is_lost: Bool,
  is_postponed: Bool,
  north: Listing,
  south: Listing,
  north_last_year: Revision?,
  south_last_year: Revision?,
}

type Issues = List<Issue> where it.size <= 12

// The first six issues are for 2026, and the rest are for 2027.
fn week_at(index: Int) -> Week {
  Week.of(2026 + index / 6, index % 6 + 1) else panic("that's a week")
}

// A postponed bulletin comes out with the next one.
fn date_at(index: Int, is_postponed: Bool = false) -> Date {
  week_at(index).sunday.plus_days(if is_postponed { 8 } else { 1 }) else panic("that's a date")
}

// A code that would name too late a week is left out.
fn code_text(code: Code?, current: Int) -> Text? {
  match try code {
    :late(back, cases) if back + 1 < current => "L W0{current - back - 1} {cases}"
    :revised(back, cases) if back + 1 < current =>
      "R W0{current - back - 1} {if cases < 3 { "-{cases + 1}" } else { "+{cases - 2}" }}"
    :undated(cases) => "U -{cases}"
    :still_missing(back) if back < current => "N W0{current - back}"
    else => none
  }
}

// A bulletin's lines so far.
type Draft { rows: Text = "", footnotes: Text = "" }

fn Draft.add_row(edit self, district: Str, total: Int, mark: Str, code: Text?) {
  if code is some(text) {
    @rows.add("{district}  {total}  {mark}\n")
    @footnotes.add("{mark}  {text}\n")
  } else {
    @rows.add("{district}  {total}\n")
  }
}

fn text_of(index: Int, issue: Issue) -> Text {
  week = week_at(index)
  var draft = Draft {}
  for (district, listing) in [("north", issue.north), ("south", issue.south)] {
    match listing {
      :unlisted => {}
      :silent => draft.rows.add("{district}  ..\n")
      :total(total, code) => draft.add_row(district, total, district, code_text(code, week.number))
    }
  }

  if issue.north_last_year is not none or issue.south_last_year is not none {
    draft.rows.add("Revised totals for {week.year - 1}\n")
  }

  // These name weeks 1 to 7, the last of which never has a bulletin.
  for (district, drawn) in [("north", issue.north_last_year), ("south", issue.south_last_year)] {
    revision = drawn else continue
    draft.add_row(district, revision.total, "old{district}", code_text(revision.code, 7))
  }

  printed("{week}", "{date_at(index, issue.is_postponed)}", draft.rows, draft.footnotes)
}

fn archive_of(issues: [Issue], as_of: Date? = none) -> Archive {
  var archive = Archive.new(as_of)
  for index, issue in reverse issues {
    if not issue.is_lost { archive.add(text_of(index, issue)) }
  }

  archive
}

// No cell in these tables has a comma or a quote.
fn rows_of(table: Str) -> List<List<Text>> {
  table.lines()[1..].map(line => line.split(',').map(cell => "{cell}"))
}

fn number_in(cell: Str) -> Int { cell.to_int() else panic("expected a number") }

test "the printed counts add up to the last total, and agree with the changes" (issues: Issues) {
  archive = archive_of(issues)
  year = each(2025, 2026, 2027)
  district = each("north", "south")
  var last_total: Int? = none
  for index, issue in issues {
    listing = if district == "north" { issue.north } else { issue.south }
    if not issue.is_lost and week_at(index).year == year and listing is :total(total, _) {
      last_total = total
    }

    revision = if district == "north" { issue.north_last_year } else { issue.south_last_year }
    if not issue.is_lost and week_at(index).year == year + 1 and revision is some(revised) {
      last_total = revised.total
    }
  }

  rows = rows_of(weekly_counts(archive)).filter(row => row[0] == "{year}" and row[1] == district)
  listed = rows_of(changes(archive)).filter(row => row[0] == "{year}" and row[1] == district)
  expect rows.sum(row => row[4].to_int() else 0) == (last_total else 0)
  expect rows.count(row => row[3] == "unassigned") == if last_total is none { 0 } else { 1 }
  for row in rows {
    expect (row[4] != "") == (row[3] is "reported" | "unassigned")
    own = listed.filter(change => {
      if change[4] is "new" | "late" | "revised" { change[5] == row[2] } else { row[2] == "" }
    })

    expect own.sum(change => number_in(change[6])) == (row[4].to_int() else 0)
    if row[2] != "" { expect own.is_empty() == (row[3] != "reported") }
  }
}

test "a revision changes only the year before its bulletin's, and is never new" (issues: Issues) {
  year = each(2026, 2027)
  var unrevised = copy issues[..]
  for index, edit issue in unrevised {
    if week_at(index).year == year {
      issue.north_last_year = none
      issue.south_last_year = none
    }
  }

  (archive, plain) = (archive_of(issues), archive_of(unrevised))
  expect rows_of(weekly_counts(archive)).filter(row => row[0] != "{year - 1}")
    == rows_of(weekly_counts(plain)).filter(row => row[0] != "{year - 1}")
  expect rows_of(changes(archive)).filter(row => row[0] != "{year - 1}")
    == rows_of(changes(plain)).filter(row => row[0] != "{year - 1}")
  expect rows_of(changes(archive)).all(row => row[4] != "new" or row[2].starts_with(row[0]))
}

test "the delays are those of the listed changes, going by their dates" (issues: Issues) {
  archive = archive_of(issues)
  by_delay = rows_of(changes(archive)).group_by(change => {
    if change[4] is not "new" | "late" | "revised" { return "unknown" }
    week = Week.parse("{change[0]}-W0{change[5]}") else panic("expected a week")
    published = Date.parse(change[3]) else panic("expected a date")
    "{(time.days_between(week.sunday, published) - 1) / 7}"
  })

  rows = rows_of(reporting_delays(archive))
  expect by_delay.all((delay, _) => rows.any(row => row[0] == delay))
  for row in rows {
    listed = by_delay.get(row[0]) else []
    cases = listed.map(change => number_in(change[6]))
    expect row[1..5].map(cell => number_in(cell)) == [
      listed.count(change => change[4] is "new" | "late"),
      cases.sum(amount => max(amount, 0)),
      cases.sum(amount => max(-amount, 0)),
      cases.sum(),
    ]
  }
}

test "the delays count one report for each week that has a count" (issues: Issues) {
  archive = archive_of(issues)
  expect rows_of(reporting_delays(archive)).sum(row => number_in(row[1]))
    == rows_of(weekly_counts(archive)).count(row => row[3] == "reported")
}

test "a week with a late report never looks as if it reported zero on time" (issues: Issues) {
  for count in 1..=issues.size {
    archive = archive_of(issues[..count])
    latest = archive.bulletins.last() else continue
    for account in accounts(archive) {
      row = if account.year == latest.week.year {
        latest.row(account.district)
      } else if account.year == latest.week.year - 1 {
        latest.last_year_row(account.district)
      } else {
        none
      }

      some(:late(week, cases)) = row?.footnotes.first() else continue
      if account.ledger.figures[week - 1] == :reported(0) {
        given =
          account.ledger.changes.filter(change => change.kind.is_assigned() and change.week == week)
        expect cases == 0 and given.map(change => change.kind) == [:late]
      }
    }
  }
}

test "each table is what it would be if no later bulletin existed" (issues: Issues, now: u8) {
  today = date_at(Int(now) % 12).plus_days(each(-1, 0)) else panic("that's a date")
  var then = copy issues[..]
  for index, edit issue in then {
    if date_at(index, issue.is_postponed) > today { issue.is_lost = true }
  }

  (cut_off, complete) = (archive_of(issues, today), archive_of(then))
  expect weekly_counts(cut_off) == weekly_counts(complete)
  expect reporting_delays(cut_off) == reporting_delays(complete)
  expect changes(cut_off) == changes(complete)
  expect totals(cut_off) == totals(complete)
}

// One file in a folder. It's a first issue if `weeks_after` is 0, and otherwise a copy.
type File { slot: Few, weeks_after: Few, issue: Issue }
type Files = List<File> where it.size <= 10

// The slots are three weeks of 2026 and three of 2027.
fn File.index(self) -> Int { @slot + 3 }

fn File.published(self) -> Date { date_at(@index(), @issue.is_postponed) }

fn File.came_out(self) -> Date {
  @published().plus_days(7 * @weeks_after) else panic("that's a date")
}

fn File.clashes_with(self, other: File) -> Bool {
  @slot == other.slot and (@weeks_after == other.weeks_after or @published() != other.published())
}

fn read_in_order(files: [File], as_of: Date?) -> Archive {
  var archive = Archive.new(as_of)
  for file in files {
    text = text_of(file.index(), file.issue)
    archive.add(if file.weeks_after == 0 { text } else { reissued("{file.came_out()}", text) })
  }

  archive
}

fn all_tables(archive: Archive) -> List<Text> {
  [weekly_counts(archive), reporting_delays(archive), changes(archive), totals(archive)]
}

// Whether a row has a footnote for a week whose issue came out after the row's.
fn names_a_later_copy(archive: Archive) -> Bool {
  archive.bulletins.any(own => archive.bulletins.any(other => {
    other.week.year == own.week.year
      and other.issued() > own.issued()
      and own.rows.any((_, row) => {
        row is some(listed) and listed.footnotes.any(note => note.week() == other.week.number)
      })
  }))
}

test "each table is what it would be with only each week's latest issue so far" (
  drawn: Files,
  now: u8,
) {
  var files = List<File>()
  for file in drawn {
    is_postponed = drawn.first_where(other => other.slot == file.slot)?.issue.is_postponed == true
    fitted = File { ..file, issue: Issue { ..file.issue, is_postponed } }
    if not files.any(other => other.clashes_with(fitted)) { files.push(fitted) }
  }

  day = files.get(Int(now) % max(files.size, 1))?.came_out() else return
  as_of = each(none, day, day.plus_days(-1))
  var chosen = List<File>()
  for slot in 0..=5 {
    known =
      files.filter(file => file.slot == slot and file.came_out() <= (as_of else file.came_out()))
    latest = known.max_by(file => file.weeks_after) else continue
    chosen.push(latest)
  }

  alone = read_in_order(chosen, none)
  expected = all_tables(alone)
  expect all_tables(read_in_order(files, as_of)) == expected
  expect all_tables(read_in_order(files.reversed(), as_of)) == expected

  // A copy is read just as a first issue would be, unless a footnote could contradict it.
  as_first_issues = read_in_order(chosen.map(file => File { ..file, weeks_after: 0 }), none)
  expect totals(as_first_issues) == totals(alone)
  if not names_a_later_copy(alone) { expect all_tables(as_first_issues) == expected }
}

test "issues are refused exactly when two for one week clash, and that week is named" (
  drawn: Files,
) {
  files = each(drawn, drawn.reversed())
  var clashing = List<Text>()
  for at, file in files {
    if files[..at].any(other => other.clashes_with(file)) {
      clashing.push("{week_at(file.index())}")
    }
  }

  _ = read_in_order(files, none) catch archive.Conflict { problem } {
    expect clashing.first() is some(week) and problem.contains(week)
    return
  }

  expect clashing.is_empty()
}

// What a first issue got wrong. One that's too high is so by more than the week's true count.
type Mistake = too_high(Few) | left_out | left_out_for_good
type TrueCounts = List<Few> where 2 <= it.size <= 8
type Days = Int where 1 <= it <= 16

test "keeping a corrected copy puts a wrong count on no week" (
  drawn: TrueCounts,
  slot: u8,
  mistake: Mistake,
  days_later: Days,
) {
  at = Int(slot) % (drawn.size - 1)
  var counts = drawn.map(cases => Int(cases))
  counts[at] += 1
  (misprint, footnote, omitted) = match mistake {
    :too_high(extra) => {
      excess = counts[at] + extra + 1
      ("{counts[..at + 1].sum() + excess}", "R W0{at + 1} -{excess}", 0)
    }
    :left_out => ("..", "L W0{at + 1} {counts[at]}", 0)
    :left_out_for_good => ("..", "N W0{at + 1}", counts[at])
  }

  // The next bulletin builds on the copy if that's out in time, and otherwise on the first issue.
  is_copy_late = days_later > 7
  var archive = Archive.new(none)
  for index in 0..counts.size {
    week = Week.of(2026, index + 1) else panic("that's a week")
    published = week.sunday.plus_days(1) else panic("that's a date")
    total = counts[..index + 1].sum() - if index > at and is_copy_late { omitted } else { 0 }
    text = if index == at + 1 and is_copy_late {
      printed("{week}", "{published}", "north  {total}  a", "a  {footnote}")
    } else {
      printed("{week}", "{published}", "north  {total}")
    }

    if index == at {
      archive.add(printed("{week}", "{published}", "north  {misprint}"))
      archive.add(reissued("{published.plus_days(days_later) else panic("that's a date")}", text))
    } else {
      archive.add(text)
    }
  }

  for index, figure in accounts(archive)[0].ledger.figures {
    expect figure == :reported(counts[index]) or (figure.cases() is none and is_copy_late)
  }
}

type Sparse {
  years_on: Few,
  weeks_from_end: u8,
  is_north_listed: Bool,
  south: Few?,
  south_last_year: Few?,
}

type SparseIssues = List<Sparse> where it.size <= 8
type FirstYear = Int where 1 <= it <= 9990

// ISO 8601 gives a year one week for each of its Thursdays.
fn thursdays_in(year: Int) -> Int {
  first = Date.of(year, 1, 1) else panic("that's a date")
  List
    .filled_by(366, days => first.plus_days(days) else panic("that's a date"))
    .count(day => day.year == year and day.weekday() == 4)
}

test "every year but the latest has one row for each of its weeks, for each of its districts" (
  first_year: FirstYear,
  issues: SparseIssues,
) {
  var archive = Archive.new(none), present = List<(Int, Int)>(), listed = Set<(Int, Text)>()
  for issue in issues {
    year = first_year + issue.years_on
    week =
      Week.of(year, thursdays_in(year) - Int(issue.weeks_from_end) % 52) else panic("that's a week")
    if present.has((year, week.number)) { continue }
    present.push((year, week.number))

    var rows = ""
    if issue.is_north_listed {
      rows.add("north  ..\n")
      listed.add((year, "north"))
    }

    if issue.south is some(total) {
      rows.add("south  {total}\n")
      listed.add((year, "south"))
    }

    if issue.south_last_year is some(total) {
      rows.add("Revised totals for {(year - 1).zero_pad(4)}\nsouth  {total}\n")
      listed.add((year - 1, "south"))
    }

    archive.add(printed("{week}", "9999-01-01", rows))
  }

  (latest_year, latest_week) = present.max() else return
  var expected = List<(Text, Bool)>()
  for (year, district) in listed.keys().sorted() {
    last_week = if year == latest_year { latest_week } else { thursdays_in(year) }
    for number in 1..=last_week {
      expected.push(("{year},{district},{number}", not present.has((year, number))))
    }

    if district == "south" { expected.push(("{year},south,", false)) }
  }

  found = rows_of(weekly_counts(archive)).map(row => (row[..3].join(","), row[3] == "no_bulletin"))
  expect found == expected
}
