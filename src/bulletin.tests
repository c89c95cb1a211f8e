import ./samples { printed }

const sample = """
  WEEKLY DISEASE BULLETIN
  Disease: Measles
  Week: 2026-W03
  Published: 2026-01-22

  District   Total  Notes
  Ashford       14  a,b,c
  Brook End     ..
  Carrow         0  d

  Footnotes
  a  R W01 +3
  b  L W02 4
  c  U -1
  d  N W03
  END
  """

test "the heading, the totals and each footnote code are read" {
  parsed = parse(sample)
  expect parsed.disease == "Measles"
  expect "{parsed.week} {parsed.published}" == "2026-W03 2026-01-22"
  expect parsed.rows.keys() == ["Ashford", "Brook End", "Carrow"]
  expect parsed.rows["Ashford"]
    == Row { total: 14, footnotes: [:revised(1, 3), :late(2, 4), :undated(-1)] }
  expect parsed.rows["Brook End"] is none
  expect parsed.rows["Carrow"] == Row { total: 0, footnotes: [:still_missing(3)] }
}

test "a byte-order mark, CR LF and trailing spaces change nothing" {
  expect parse("\u{feff}" + sample.replace("\n", " \r\n")) == parse(sample)
}

fn problem_in(text: Str) -> Text {
  _ = parse(text) catch e { return "{e}" }
  "accepted"
}

fn problem_after(original: Str, replacement: Str) -> Text {
  problem_in(sample.replace(original, replacement))
}

test "a damaged heading is refused" {
  expect problem_after("WEEKLY", "DAILY") == "line 1: expected a bulletin's title"
  expect problem_after(" Measles", "") == "line 2: expected Disease:"
  expect problem_after("2026-W03", "2025-W53") == "line 3: expected a week such as 2026-W07"
  expect problem_after("01-22", "02-30")
    == "line 4: expected Published: and a date such as 2026-02-19"
  expect problem_after("01-22", "01-18") == "line 4: its week hadn't ended by then"
  expect problem_after("01-22", "01-19") == "accepted"
  expect problem_after("Total", "Week") == "line 6: expected the columns District, Total and Notes"
}

test "a damaged row is refused" {
  expect problem_after("14", each("-14", "1.4", "1000000000", ".."))
    == "line 7: expected a total of up to nine digits, or .. with no marks"
  expect problem_after("End     ..", "End")
    == "line 8: expected a district, a total and any marks, two spaces apart"
  expect problem_after("Carrow", "Ashford") == "line 9: Ashford is listed twice"
  expect problem_after("a,b,c", "a,b,z") == "line 7: there's no footnote z"
  expect problem_after("a,b,c", "a,b,c,a")
    == "line 7: footnote a covers the same week as another, or is a second U"
}

test "a damaged footnote is refused" {
  expect problem_after("a,b,c", "a,c") == "line 13: no row is marked b"
  expect problem_after("b  L", "a  L") == "line 13: footnote a is given twice"
  expect problem_after("R W01 +3", each("R W01 3", "L W01 -3", "X W01", "U +1000000000", ""))
    == "line 12: expected a code such as L W02 4, R W02 +3, U -1 or N W02"
  expect problem_after("R W01", "R W03") == "line 12: week 3 isn't an earlier week"
  expect problem_after("N W03", "N W04") == "line 15: week 4 isn't an earlier week"
  expect problem_after("Footnotes", "") == "line 16: expected Footnotes before END"
}

test "the date comes whole from the heading, and from nowhere else" {
  expect issue_date(sample.replace("01-22", each("01-220", "01-22 or 29", "01-2"))) is none
  expect Date.of(2026, 1, 22) == issue_date(sample.replace("Carrow", "Published: 2026-01-19"))
}

test "nothing on a row or a footnote is passed over" {
  expect problem_after("a,b,c", "a,b  c")
    == "line 7: expected a district, a total and any marks, two spaces apart"
  expect problem_after("R W01 +3", each("R W01 +3 000", "L W01 3 000", "U +3 W01", "N W01 W02"))
    == "line 12: expected a code such as L W02 4, R W02 +3, U -1 or N W02"
}

test "a change has a sign, and a count has none" {
  expect problem_after("R W01 +3", each("U 3", "L W01 +3"))
    == "line 12: expected a code such as L W02 4, R W02 +3, U -1 or N W02"
  expect problem_after("14", "+14")
    == "line 7: expected a total of up to nine digits, or .. with no marks"
}

test "a row can't say two things about one week, nor a bulletin about one district" {
  expect problem_after("R W01 +3", each("R W02 +3", "L W02 5", "N W02"))
    == "line 7: footnote b covers the same week as another, or is a second U"
  expect problem_after("R W01 +3", "U +3")
    == "line 7: footnote c covers the same week as another, or is a second U"
  expect problem_after("Carrow", "Brook End") == "line 9: Brook End is listed twice"
}

test "a bulletin that's cut off anywhere is refused" {
  for size in 0..sample.size { expect parse(sample.bytes[..size]) fails Malformed { .. } }
}

test "bytes that aren't UTF-8 are refused, but don't hide the date" {
  damaged = sample.bytes.replace("Carrow", [0xff])
  expect parse(damaged) fails Malformed { line: 9, .. }
  expect Date.of(2026, 1, 22) == issue_date(damaged)
}

test "no changed byte causes a panic" (position: u16, byte: u8) {
  var damaged = copy sample.bytes
  damaged[Int(position) % sample.size] = byte
  _ = parse(damaged) catch _ { return }
}

const january = """
  WEEKLY DISEASE BULLETIN
  Disease: Measles
  Week: 2027-W02
  Published: 2027-01-21

  District  Total  Notes
  Ashford       5  a
  Carrow       ..

  Revised totals for 2026
  Ashford      49  a,b,c
  Brook End    14  d,e

  Footnotes
  a  R W01 +1
  b  R W52 +2
  c  U -1
  d  L W53 4
  e  N W51
  END
  """

test "last year's table is read apart from the bulletin's own, and may share its marks" {
  parsed = parse(january)
  expect parsed.rows.keys() == ["Ashford", "Carrow"]
  expect parsed.rows["Ashford"] == Row { total: 5, footnotes: [:revised(1, 1)] }
  expect parsed.last_year_rows.keys() == ["Ashford", "Brook End"]
  expect parsed.last_year_rows["Ashford"]
    == Row { total: 49, footnotes: [:revised(1, 1), :revised(52, 2), :undated(-1)] }
  expect parsed.last_year_rows["Brook End"]
    == Row { total: 14, footnotes: [:late(53, 4), :still_missing(51)] }
  expect parse(sample).last_year_rows.is_empty()
}

fn in_january(original: Str, replacement: Str) -> Text {
  problem_in(january.replace(original, replacement))
}

test "last year's heading names last year, comes once and has rows" {
  expect in_january("for 2026", "for {each("2025", "2027", "02026", "+2026", "2026 3", "x")}")
    == "line 10: only last year's totals can be revised"
  expect in_january("Brook End", "Revised totals for 2026\nBrook End")
    == "line 12: there's already a table of revised totals"
  expect in_january("Ashford      49  a,b,c\nBrook End    14  d,e", "")
    == "line 10: there are no revised totals under this"
  expect problem_in(january.replace("2027", "0000").replace("2026", each("-001", "-0001", "9999")))
    == "line 10: only last year's totals can be revised"
}

test "a damaged row for last year is refused" {
  expect in_january("14  d,e", "..") == "line 12: a revised total can't be .."
  expect in_january("Brook End", "Ashford") == "line 12: Ashford is listed twice"
  expect in_january("14", each("-14", "1000000000", ".."))
    == "line 12: expected a total of up to nine digits, or .. with no marks"
  expect in_january("d,e", "d,z") == "line 12: there's no footnote z"
  expect in_january("d,e", "d") == "line 19: no row is marked e"
  expect in_january("N W51", "N W53")
    == "line 12: footnote e covers the same week as another, or is a second U"
}

test "a footnote has to name a week of each row's year" {
  expect in_january("5  a", "5  a,b") == "line 16: week 52 isn't an earlier week"
  expect in_january("R W01", "R W02") == "line 15: week 2 isn't an earlier week"

  after_short_year = january.replace("2026", "2025").replace("2027", "2026")
  expect problem_in(after_short_year.replace("L W53 4", each("L W53 4", "R W53 +4", "N W53")))
    == "line 18: last year had no week 53"
  expect problem_in(after_short_year.replace("L W53 4", each("L W52 4", "R W52 +4", "N W52")))
    == "accepted"
}

test "no district's name begins like the heading, in either table" {
  name = each("Revised totals for 2026", "REVISED TOTALS", "revised Totalsby")
  (district, line) = each(("Ashford", 7), ("Carrow", 8), ("Brook End", 12))
  expect in_january(district, name)
    == "line {line}: a district's name can't begin with Revised totals"
  expect in_january(district, each("Revised total", "Unrevised totals")) == "accepted"
}

type Slip = extra_space | other_case
type Slips = List<(u8, Slip)> where it.size <= 4

test "a heading that's mistyped in its spaces or capitals is refused, or else still read as one" (
  slips: Slips,
) {
  heading = "Revised totals for 2026"
  var words = heading.words().map(word => "{word}")
  for (position, slip) in slips {
    edit word = words[Int(position) % 4]
    word = match slip {
      :extra_space => " {word}"
      :other_case => if word == word.lower_ascii() {
        word.upper_ascii()
      } else {
        word.lower_ascii()
      }
    }
  }

  // Nothing but the heading shows that this row is last year's.
  text = printed("2027-W01", "2027-01-14", "Ashford  5\n{heading}\nBrook End  14")
  parsed = parse(text.replace(heading, words.join(" "))) catch _ { return }
  expect parsed == parse(text)
}

test "no changed byte causes a panic when there are two tables" (position: u16, byte: u8) {
  var damaged = copy january.bytes
  damaged[Int(position) % january.size] = byte
  _ = parse(damaged) catch _ { return }
}

const corrected = january.replace("2027-01-21", "2027-01-21\nReissued: 2027-02-02")

test "a corrected copy has a date of its own, and is otherwise read like a first issue" {
  (first, second) = (parse(january), parse(corrected))
  expect first.reissued is none and Date.of(2027, 1, 21) == first.issued()
  expect second.reissued == Date.of(2027, 2, 2) and second.reissued == second.issued()
  expect second == Bulletin { ..first, reissued: second.reissued }
  expect issue_date(corrected.replace("END", "")) == second.reissued
}

test "a copy's date has to be later than the first issue's" {
  day = each(" 2027-01-21", " 2027-01-20", " 2027-02-30", " 2027-02-020", " soon", "", "2027-02-02")
  damaged = corrected.replace(" 2027-02-02", day)
  expect problem_in(damaged) == "line 5: expected Reissued: and a date later than 2027-01-21"
  expect issue_date(damaged) == Date.of(2027, 1, 21)
  expect problem_in(corrected.replace("02-02", each("01-22", "12-31"))) == "accepted"
}

test "a copy's date comes once, straight after the first issue's" {
  columns = "expected the columns District, Total and Notes"
  expect problem_in(corrected.replace("Reissued", "Reisued")) == "line 5: {columns}"
  expect problem_in(corrected.replace("02-02", "02-02\nReissued: 2027-02-03"))
    == "line 6: {columns}"
  expect in_january("Published", "Reissued: 2027-02-02\nPublished")
    == "line 4: expected Published: and a date such as 2026-02-19"
  expect in_january("Notes", "Notes\nReissued: 2027-02-02")
    == "line 7: expected a district, a total and any marks, two spaces apart"
  expect parse(january.replace("Ashford", "Reissued: 2027-02-02")).reissued is none
}

test "a copy that's cut off anywhere is refused" {
  for size in 0..corrected.size { expect parse(corrected.bytes[..size]) fails Malformed { .. } }
}
