// Reads one bulletin, with its footnotes. legacy/bulletins.py describes the layout.
import time { Date }
import ./week { Week, WeekNumber, weeks_in }

// A bulletin's numbers have at most nine digits.
pub type Count = Int where 0 <= it <= 999_999_999
pub type Amount = Int where -999_999_999 <= it <= 999_999_999

pub type Footnote =
  | late(WeekNumber, Count)
  | revised(WeekNumber, Amount)
  | undated(Amount)
  | still_missing(WeekNumber)

pub fn Footnote.week(self) -> WeekNumber? {
  match self {
    :late(number, _) | :revised(number, _) | :still_missing(number) => number
    :undated(_) => none
  }
}

// What the footnote adds to the total that it's marked on.
pub fn Footnote.cases(self) -> Amount {
  match self {
    :late(_, cases) => cases
    :revised(_, cases) | :undated(cases) => cases
    :still_missing(_) => 0
  }
}

// A district's total for the year so far, and the footnotes that are marked on it.
pub data Row { total: Count, footnotes: List<Footnote> = [] }

// One table, by district. A district that's listed as having sent nothing has none for its row.
pub type Rows = Map<Text, Row?>

// `last_year_rows` is the table of revised totals, and is empty if there isn't one. Only a
// corrected copy has `reissued`.
pub type Bulletin {
  pub readonly disease: Text,
  pub readonly week: Week,
  pub readonly published: Date,
  pub readonly reissued: Date?,
  pub readonly rows: Rows,
  pub readonly last_year_rows: Rows,
} where week.sunday < published
  claim if @reissued is some(day) { day > @published }
  claim every _, row in @rows { row_looks_back(row, @week.number) }
  claim every _, row in @rows { names_weeks_once(row) }
  claim every _, row in @last_year_rows { can_revise(row, @week.year - 1) }

// The day that this issue came out. A copy's `published` is that of the first issue.
pub fn Bulletin.issued(self) -> Date { @reissued else @published }

// Only an earlier week can be corrected, though the bulletin's own can be said to be missing.
spec fn looks_back(footnote: Footnote, current: Int) -> Bool {
  match footnote {
    :late(number, _) | :revised(number, _) => number < current
    :still_missing(number) => number <= current
    :undated(_) => true
  }
}

pub spec fn row_looks_back(row: Row?, current: Int) -> Bool {
  if row is some(printed) {
    every note in printed.footnotes { looks_back(note, current) }
  } else {
    true
  }
}

pub spec fn stays_within(row: Row, last_week: Int) -> Bool {
  every note in row.footnotes { (note.week() else 0) <= last_week }
}

// A revised total is never `..`, and its footnotes name weeks that its year had.
spec fn can_revise(row: Row?, year: Int) -> Bool {
  row is some(printed)
    and 0 <= year <= 9999
    and stays_within(printed, weeks_in(year))
    and names_weeks_once(row)
}

// No row says two things about one week, so the order of its footnotes doesn't matter.
pub spec fn names_weeks_once(row: Row?) -> Bool {
  if row is some(printed) { has_distinct_weeks(printed.footnotes) } else { true }
}

pub spec fn has_distinct_weeks(footnotes: [Footnote]) -> Bool {
  every later, second in footnotes {
    every first in footnotes[..later] { first.week() != second.week() }
  }
}

// A district that isn't listed has no row either.
pub fn Bulletin.row(self, district: Str) -> Row? {
  claim result == if @rows.has(district) { @rows[district] } else { none }

  try @rows.get(district)
}

// A district that's left out of the revised totals has none, which says nothing about it.
pub fn Bulletin.last_year_row(self, district: Str) -> Row? {
  claim result == if @last_year_rows.has(district) { @last_year_rows[district] } else { none }

  try @last_year_rows.get(district)
}

pub data Malformed { line: Int, problem: Text }

Malformed is Shown {
  fn text(self) -> Text { "line {@line}: {@problem}" }
}

// The day that an issue came out. This reads only the dates, so it works on a bulletin that's
// damaged elsewhere. If a copy's own date is wrong, it still can't have come before the first
// issue.
pub fn issue_date(contents: [u8]) -> Date? {
  text = contents.utf8_lossy()
  lines = Lines.of(text)
  published = try lines.published()
  if lines.reissued() is some(day) and day > published { day } else { published }
}

pub fn parse(contents: [u8]) -> Bulletin {
  claim if succeeds { issue_date(contents) == result.issued() }

  text = contents.utf8_lossy()
  lines = Lines.of(text)
  if contents.utf8() is none {
    line = lines.all.first_where(line => line.text.contains("\u{fffd}"))
      else panic("lossy decoding marks what's invalid")
    fail line.malformed("this isn't UTF-8")
  }

  title = lines.at(0)
  if title.text != "WEEKLY DISEASE BULLETIN" { fail title.malformed("expected a bulletin's title") }
  disease = lines.at(1).after("Disease: ")
  covered = Week.parse(lines.at(2).after("Week: "))
    else fail lines.at(2).malformed("expected a week such as 2026-W07")
  published = lines.published()
    else fail lines.at(3).malformed("expected Published: and a date such as 2026-02-19")
  if published <= covered.sunday { fail lines.at(3).malformed("its week hadn't ended by then") }
  reissued = parse_reissued(lines, published)

  columns_at = if reissued is none { 4 } else { 5 }
  if lines.at(columns_at).columns() != ["District", "Total", "Notes"] {
    fail lines.at(columns_at).malformed("expected the columns District, Total and Notes")
  }

  (rows, last_year_rows) = parse_body(lines, columns_at + 1, covered)
  Bulletin { disease, week: covered, published, reissued, rows, last_year_rows }
}

// Returns none for a first issue, which has no such line.
fn parse_reissued(lines: Lines, published: Date) -> Date? {
  line = lines.at(4)
  match lines.reissued() {
    some(day) if day > published => day
    none if not line.text.starts_with("Reissued:") => none
    else => fail line.malformed("expected Reissued: and a date later than {published}")
  }
}

// A line that isn't blank, without the spaces around it.
type Line { number: Int, text: Str }
type Lines { all: List<Line> }

fn Lines.of(text: Str) -> Lines {
  var all = List<Line>()
  for index, line in text.trim_prefix("\u{feff}").lines() {
    trimmed = line.trim_chars(" ")
    if not trimmed.is_empty() { all.push(Line { number: index + 1, text: trimmed }) }
  }

  Lines { all }
}

fn Lines.at(self, index: Int) -> Line { @all.get(index) else fail @cut_short() }

fn Lines.published(self) -> Date? { (try @all.get(3)).date_after("Published: ") }

fn Lines.reissued(self) -> Date? { (try @all.get(4)).date_after("Reissued: ") }

fn Lines.cut_short(self) -> Malformed {
  Malformed { line: @all.last()?.number else 1, problem: "the bulletin doesn't finish with END" }
}

fn Line.malformed(self, problem: Str) -> Malformed { Malformed { line: @number, problem } }

fn Line.after(self, label: Str) -> Text {
  @text.strip_prefix(label) else fail @malformed("expected {label.trim()}")
}

fn Line.date_after(self, label: Str) -> Date? { Date.parse(try @text.strip_prefix(label)) }

fn Line.columns(self) -> List<Str> {
  @text.split_text("  ").map(cell => cell.trim_chars(" ")).filter(cell => not cell.is_empty())
}

const heading_words = "Revised totals"
const heading_start = "{heading_words} for "

fn Line.is_heading(self) -> Bool { @text.starts_with(heading_start) and @columns().size == 1 }

// The table that a row is in decides which weeks its footnotes may name.
type Table = own(current: WeekNumber) | last_year(last_week: WeekNumber)

spec fn suits(footnote: Footnote, table: Table) -> Bool {
  match table {
    :own(current) => looks_back(footnote, current)
    :last_year(last_week) => (footnote.week() else 0) <= last_week
  }
}

spec fn belongs_in(row: Row?, table: Table) -> Bool {
  printed = row else return table is :own(_)
  every note in printed.footnotes { suits(note, table) }
}

type Definition { line: Line, footnote: Footnote, is_used: Bool = false }

fn Definition.check_week(self, table: Table) {
  claim succeeds == suits(@footnote, table)

  number = @footnote.week() else return
  match table {
    :own(current) => {
      latest = if @footnote is :still_missing(_) { current } else { current - 1 }
      if number > latest { fail @line.malformed("week {number} isn't an earlier week") }
    }
    :last_year(last_week) => {
      if number > last_week { fail @line.malformed("last year had no week {number}") }
    }
  }
}

fn parse_body(lines: Lines, start: Size, covered: Week) -> (Rows, Rows) {
  claim if succeeds {
    every _, row in result.0 {
      row_looks_back(row, covered.number) and names_weeks_once(row)
    }
  }

  claim if succeeds {
    every _, row in result.1 { can_revise(row, covered.year - 1) }
  }

  body = lines.all[start..]
  if body.last()?.text != "END" { fail lines.cut_short() }
  end = body.size - 1
  divider = body[..end].find_where(line => line.text == "Footnotes")
    else fail body[end].malformed("expected Footnotes before END")

  heading = body[..divider].find_where(line => line.is_heading())
  own = Table.own(covered.number)
  only_table = if heading is none { own } else { none }
  var definitions = parse_definitions(body[divider + 1..end], only_table)
  rows = parse_table(body[..heading else divider], own, edit definitions)
  last_year_rows = if heading is some(at) {
    parse_last_year(body[at], body[at + 1..divider], covered.year, edit definitions)
  } else {
    Rows()
  }

  // A mark that was lost in copying would turn a correction into new cases.
  for mark, definition in definitions {
    if not definition.is_used { fail definition.line.malformed("no row is marked {mark}") }
  }

  (rows, last_year_rows)
}

fn parse_last_year(
  heading: Line,
  lines: [Line],
  this_year: time.Year,
  edit definitions: Map<Text, Definition>,
) -> Rows {
  claim if succeeds {
    every _, row in result { can_revise(row, this_year - 1) }
  }

  if this_year == 0 or heading.after(heading_start) != (this_year - 1).zero_pad(4) {
    fail heading.malformed("only last year's totals can be revised")
  }

  if lines.is_empty() {
    fail heading.malformed("there are no revised totals under this")
  }

  parse_table(lines, :last_year(weeks_in(this_year - 1)), edit definitions)
}

fn parse_table(lines: [Line], table: Table, edit definitions: Map<Text, Definition>) -> Rows {
  claim if succeeds {
    every _, row in result { belongs_in(row, table) and names_weeks_once(row) }
  }

  var rows = Rows()
  for line in lines {
    if line.is_heading() {
      fail line.malformed("there's already a table of revised totals")
    }

    (district, row) = parse_row(line, table, edit definitions)
    if row is none and table is :last_year(_) { fail line.malformed("a revised total can't be ..") }
    if rows.has(district) { fail line.malformed("{district} is listed twice") }
    rows[district] = row
  }

  rows
}

// `parse_row` checks the week of each footnote that a row uses, and that's all that the claims
// need. The check here only decides which fault is named: a wrong week comes before any fault in a
// row or a later footnote, even if no row is marked with it. That takes `only_table`, since with
// two tables only a row can show which year a footnote is for.
fn parse_definitions(lines: [Line], only_table: Table?) -> Map<Text, Definition> {
  var definitions = Map<Text, Definition>()
  for line in lines {
    (mark, code) = line.text.cut(' ')
    if definitions.has(mark) { fail line.malformed("footnote {mark} is given twice") }
    footnote = parse_footnote(code else "")
      else fail line.malformed("expected a code such as L W02 4, R W02 +3, U -1 or N W02")

    definition = Definition { line, footnote }
    if only_table is some(table) { definition.check_week(table) }
    definitions[mark] = definition
  }

  definitions
}

fn parse_footnote(code: Str) -> Footnote? {
  match code.words().list() {
    ["L", named, cases] => :late(try week.parse_number(named), try parse_count(cases))
    ["R", named, cases] => :revised(try week.parse_number(named), try parse_amount(cases))
    ["U", cases] => :undated(try parse_amount(cases))
    ["N", named] => :still_missing(try week.parse_number(named))
    else => none
  }
}

fn parse_count(text: Str) -> Count? { Count.of(try text.parse_digits(10)) }

// The sign is required, so that a week's new count can't be taken for a change to it.
fn parse_amount(text: Str) -> Amount? {
  if text.starts_with("+") or text.starts_with("-") { Amount.of(try text.to_int()) } else { none }
}

fn parse_row(line: Line, table: Table, edit definitions: Map<Text, Definition>) -> (Text, Row?) {
  claim every mark, definition in definitions {
    (old definitions).has(mark) and (old definitions)[mark].footnote == definition.footnote
  }

  claim if succeeds and result.1 is some(row) {
    every note in row.footnotes {
      any _, definition in old definitions { definition.footnote == note }
    }
  }

  claim if succeeds and result.1 is some(row) {
    every note in row.footnotes { suits(note, table) }
  }

  claim if succeeds { names_weeks_once(result.1) }

  // With an extra space, last year's heading would pass for a row.
  if line.text.starts_with_no_case_ascii(heading_words) {
    fail line.malformed("a district's name can't begin with {heading_words}")
  }

  (district, printed, marks) = match line.columns() {
    [district, ".."] => return (district, none)
    [district, printed] => (district, printed, List<Str>())
    [district, printed, marks] => (district, printed, marks.split(',').list())
    else => fail line.malformed("expected a district, a total and any marks, two spaces apart")
  }

  total = parse_count(printed)
    else fail line.malformed("expected a total of up to nine digits, or .. with no marks")

  var footnotes = List<Footnote>()
  for mark in marks {
    edit definition = definitions.get(mark) else fail line.malformed("there's no footnote {mark}")
    definition.check_week(table)
    definition.is_used = true
    footnote = definition.footnote
    if footnotes.any(other => other.week() == footnote.week()) {
      fail line.malformed("footnote {mark} covers the same week as another, or is a second U")
    }

    footnotes.push(footnote)
  }

  (district, Row { total, footnotes })
}
