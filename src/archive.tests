import ./old_module { Report }
import ./samples { printed, reissued }

const first = printed("2026-W01", "2026-01-08", "Ashford  3\nBrook End  ..")
const second = printed("2026-W02", "2026-01-15", "Ashford  5")

// Lists the issues that an archive of these texts uses, or else gives the conflict between them.
fn issues_used(as_of: Str, texts: [Text]) -> Text {
  var archive = Archive.new(Date.parse(as_of))
  for text in texts {
    archive.add(text) catch Conflict { problem } { return problem }
  }

  archive.bulletins.map(held => label(held)).join(" ")
}

fn label(held: Bulletin) -> Text {
  if held.reissued is some(day) { "{held.week}({day})" } else { "{held.week}" }
}

test "a bulletin is used from the day that it's published" {
  expect issues_used("2026-01-07", [first, second]) == ""
  expect issues_used("2026-01-14", [first, second]) == "2026-W01"
  expect issues_used("2026-01-15", [second, first]) == "2026-W01 2026-W02"
}

test "a later bulletin has no effect, even if it's damaged or repeated" {
  expect issues_used("2026-01-14", [first, second.replace("END", ""), second, second]) == "2026-W01"
  expect OldModule.read_tables.calls.size == 1
}

test "a copy is used from the day that it's reissued, in its week's place" {
  corrected = reissued("2026-01-27", first)
  expect issues_used("2026-01-26", [corrected, second]) == "2026-W02"
  expect issues_used("2026-01-27", [second, corrected]) == "2026-W01(2026-01-27) 2026-W02"
}

test "a later copy has no effect, even if it's damaged or repeated" {
  corrected = reissued("2026-01-27", first)
  expect issues_used("2026-01-26", [corrected.replace("END", ""), first, corrected, corrected])
    == "2026-W01"
  expect OldModule.read_tables.calls.size == 1
}

test "bulletins that contradict each other are refused" {
  expect issues_used("", [first, first]) == "there are two bulletins for 2026-W01"
  expect issues_used("", [first, second.replace("Measles", "Mumps")])
    == "it's about Mumps, but 2026-W01 is about Measles"

  postponed = first.replace("01-08", "01-16")
  expect issues_used("", [postponed, second])
    == "the dates of 2026-W02 and 2026-W01 are out of order"
  expect issues_used("", [second, postponed])
    == "the dates of 2026-W01 and 2026-W02 are out of order"
  expect issues_used("", [first.replace("01-08", "01-15"), second]) == "2026-W01 2026-W02"
}

const third = printed("2026-W03", "2026-01-22", "Ashford  8")

// Gives `issues_used` for each of the six orders that three files can come in.
fn in_any_order(a: Str, b: Str, c: Str) -> Text {
  var texts: List<Text> = [a, b]
  if each(false, true) { texts.reverse() }
  texts.insert(each(0..3), c)
  issues_used("", texts)
}

test "bulletins are put in week order, whatever order they come in" {
  last_year = printed("2025-W52", "2026-01-08", "Ashford  70")
  expect in_any_order(last_year, first, third) == "2025-W52 2026-W01 2026-W03"
}

test "a repeated week is refused wherever it comes" {
  expect in_any_order(first, first.replace("Ashford  3", "Ashford  4"), third)
    == "there are two bulletins for 2026-W01"
  expect in_any_order(first, third, third) == "there are two bulletins for 2026-W03"
}

test "a date that's out of order is refused wherever it comes" {
  refusal = in_any_order(first.replace("01-08", "01-16"), second, third)
  expect refusal == "the dates of 2026-W01 and 2026-W02 are out of order"
    or refusal == "the dates of 2026-W02 and 2026-W01 are out of order"
}

const early_copy = reissued("2026-01-20", first)
const late_copy = reissued("2026-02-03", first)

test "a week's latest issue is used, whatever order they come in" {
  expect in_any_order(first, early_copy, late_copy) == "2026-W01(2026-02-03)"
  expect in_any_order(first, late_copy, second) == "2026-W01(2026-02-03) 2026-W02"
  expect in_any_order(first, second, reissued("2026-01-16", second))
    == "2026-W01 2026-W02(2026-01-16)"
}

test "issues that clash are refused, even if a later copy replaces both" {
  expect in_any_order(first, first, late_copy) == "there are two bulletins for 2026-W01"
  expect in_any_order(early_copy, early_copy, late_copy)
    == "there are two bulletins for 2026-W01 reissued on 2026-01-20"
  expect in_any_order(each(first, early_copy).replace("01-08", "01-09"), late_copy, second)
    == "two issues for 2026-W01 have different Published dates"
}

test "two first issues are a repeated week, whatever their dates" {
  expect in_any_order(first, first.replace("01-08", "01-09"), second)
    == "there are two bulletins for 2026-W01"
}

test "a replaced issue is still checked" {
  expect issues_used("", [late_copy, first.replace("Measles", "Mumps")])
    == "it's about Mumps, but 2026-W01 is about Measles"
  expect issues_used("", [late_copy, first.replace("END", "")]) fails bulletin.Malformed { .. }
  expect issues_used("", [late_copy, printed("2026-W01", "2026-01-08", "Ashford  3  *", "*  U +1")])
    == "the old reader refuses it: can't read the row 'Ashford  3  *'"
}

test "a copy's Published date has to be in order" {
  expect issues_used("", [second, late_copy.replace("01-08", "01-16")])
    == "the dates of 2026-W01 and 2026-W02 are out of order"
}

// Gives `issues_used` for one bulletin, which the old reader reads as these two tables.
fn when_old_reader_says(
  text: Str,
  this_year: [(Text, Int?)],
  last_year: [(Text, Int?)] = [],
) -> Text {
  OldModule.read_tables.answer_next(Totals {
    this_year: Map.of_pairs(this_year),
    last_year: Map.of_pairs(last_year),
  })

  issues_used("", [text])
}

test "the old reader has to agree about a copy's totals" {
  expect when_old_reader_says(late_copy, [("Ashford", 4)])
    == "the old reader disagrees about the total for Ashford"
}

test "any difference from the old reader's totals is refused" {
  refusal = "the old reader disagrees about the total for"
  expect when_old_reader_says(first, [("Brook End", none), ("Ashford", 3)]) == "2026-W01"
  expect when_old_reader_says(first, [("Ashford", 4), ("Brook End", none)]) == "{refusal} Ashford"
  expect when_old_reader_says(first, [("Ashford", 3), ("Brook End", 0)]) == "{refusal} Brook End"
  expect when_old_reader_says(first, [("Ashford", 3)]) == "{refusal} Brook End"
  expect when_old_reader_says(first, [("Ashford", 3), ("Brook End", none), ("X", 1)])
    == "{refusal} X"
}

const revising = printed("2026-W01", "2026-01-08", "A  3\nRevised totals for 2025\nA  40\nB  0")

test "the old reader has to agree about last year's totals too, year by year" {
  refusal = "the old reader disagrees about last year's total for"
  expect issues_used("", [revising]) == "2026-W01"
  expect when_old_reader_says(revising, [("A", 3)], [("B", 0), ("A", 40)]) == "2026-W01"
  expect when_old_reader_says(revising, [("A", 3)], [("A", 3), ("B", 0)]) == "{refusal} A"
  expect when_old_reader_says(revising, [("A", 3)], [("A", 40)]) == "{refusal} B"
  expect when_old_reader_says(revising, [("A", 3)], [("A", 40), ("B", none)]) == "{refusal} B"
  expect when_old_reader_says(revising, [("A", 3)], []) == "{refusal} A"
  expect when_old_reader_says(revising, [("A", 3)], [("A", 40), ("B", 0), ("X", 1)])
    == "{refusal} X"
  expect when_old_reader_says(revising, [("A", 3), ("B", 0)], [("A", 40)])
    == "the old reader disagrees about the total for B"
}

test "a bulletin that the old reader can't read is refused" {
  expect issues_used("", [printed("2026-W01", "2026-01-08", "Ashford  3  *", "*  U +1")])
    == "the old reader refuses it: can't read the row 'Ashford  3  *'"
}

test "a bulletin is refused if the old reader takes a long number for its total" {
  mark = "99999999999999999999"
  rows = "{each("", "Revised totals for 2025\n")}Ashford  3  {mark}"
  expect issues_used("", [printed("2026-W01", "2026-01-08", rows, "{mark}  U +1")])
    == "the old reader refuses it: the total for 'Ashford  3' has more than nine digits"
}

test "both readers take the largest total" {
  expect issues_used("", [printed("2026-W01", "2026-01-08", "Ashford  999999999")]) == "2026-W01"
}

test "both readers take a byte-order mark, CR LF and trailing spaces" {
  expect issues_used("", ["\u{feff}" + first.replace("\n", " \r\n")]) == "2026-W01"
}

// Has Python print a bulletin with this name for its disease and its one district, and reads it.
fn names_read_back(name: Str) -> List<Text> {
  report = Report { year: 2026, bulletin: 1, district: name, week: 1, cases: 3, published: none }
  var archive = Archive.new(none)
  for document in OldModule.write_bulletins(name, [report]) { archive.add(document.text) }
  [archive.bulletins[0].disease] + archive.bulletins[0].rows.keys()
}

test "a name that looks like part of the layout reads back" {
  name =
    each("END", "Footnotes", "..", "12", "A 3", "\u{feff}A", "A\u{2028}B", "A\u{85}B", "\u{a0}")
  expect names_read_back(name) == [name, name]
}

test "any name that Python prints reads back" (name: Text) {
  is_like_heading = name.lower_ascii().starts_with("revised totals")
  names = names_read_back(name) catch old_module.Rejected { reason } {
    expect reason.ends_with("is blank, or has stray spaces or control characters")
      or (is_like_heading and reason.ends_with("is named like last year's heading"))
    return
  }

  expect names == [name, name] and not is_like_heading
}

type Length = Int where 1 <= it <= 40
type Cell = number(Length) | dots | letters | other(Text)

fn cell_text(cell: Cell) -> Text {
  match cell {
    :number(length) => "9".repeat(length)
    :dots => ".."
    :letters => "ab"
    :other(text) => text.replace("\n", "")  // That would start another row.
  }
}

// An answer from Python that doesn't fit its type is a panic, as is an unexpected exception.
test "whatever is in a row's other cells, it's refused or has its total" (name: Cell, mark: Cell) {
  row = "{cell_text(name)}  3  {cell_text(mark)}"
  var archive = Archive.new(none)
  archive.add(printed("2026-W01", "2026-01-08", row, "{cell_text(mark)}  U +1")) catch _ { return }
  expect archive.bulletins[0].rows.values().map(found => found?.total else 0) == [3]
}

test "whatever numbers Python is given, it refuses them or they read back" (drawn: Report) {
  usual = Report { year: 2026, bulletin: 2, district: "A", week: 1, cases: 3, published: none }
  report = each(
    Report { ..usual, year: drawn.year },
    Report { ..usual, bulletin: drawn.bulletin },
    Report { ..usual, week: drawn.week },
    Report { ..usual, cases: drawn.cases },
    Report { ..usual, published: drawn.published },
    Report { ..usual, for_year: drawn.for_year },
  )

  documents = OldModule.write_bulletins("Measles", [report]) catch _ { return }
  var archive = Archive.new(none)
  for document in documents { archive.add(document.text) }
  expect archive.bulletins[report.bulletin - 1].row("A")?.total == report.cases
}
