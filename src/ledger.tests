import ./samples { printed, reissued }

// Each item is one week's total and footnote codes, as in "9; R W01 +2", or "lost" or "unlisted".
// All are published on January 8, and an item that ends as in " on 09" is a copy from that day.
fn bulletins_of(year: Int, heading: Str, weeks: [Str]) -> List<Bulletin> {
  var bulletins = List<Bulletin>()
  for index, item in weeks {
    if item == "lost" { continue }
    (entry, copied_on) = item.cut_text(" on ")
    parts = entry.split_text("; ").list()
    var marks = List<Text>(), footnotes = ""
    for at, code in parts[1..] {
      marks.push("m{at}")
      footnotes.add("m{at}  {code}\n")
    }

    row = if item == "unlisted" { "" } else { "{heading}\nA  {parts[0]}  {marks.join(",")}" }
    text = printed("{year}-W{(index + 1).zero_pad(2)}", "{year + 1}-01-08", row, footnotes)
    issue = if copied_on is some(day) { reissued("{year + 1}-01-{day}", text) } else { text }
    bulletins.push(bulletin.parse(issue))
  }

  bulletins
}

fn ledger_of(weeks: [Str], revisions: [Str] = []) -> Ledger {
  next_year = bulletins_of(2027, "Revised totals for 2026", revisions)
  last_week = if revisions.is_empty() { weeks.size } else { 53 }
  Ledger.of("A", 2026, bulletins_of(2026, "", weeks), next_year, last_week)
}

// Shows the figures for `weeks`, and then what's unassigned.
fn outcome(weeks: [Str], revisions: [Str] = []) -> Text {
  ledger = ledger_of(weeks, revisions)
  figures = ledger.figures[..weeks.size].map(figure => match figure {
    :reported(cases) => "{cases}"
    :no_report => "no_report"
    :no_bulletin => "no_bulletin"
    :unseparated => "unseparated"
  })

  "{figures.join(" ")} | {ledger.unassigned}"
}

test "a correction goes to its own week, and isn't counted as new" {
  expect outcome(["3", "8", "8"]) == "3 5 0 | 0"
  expect outcome(["3", "8", "12; R W01 +2; R W02 -1"]) == "5 4 3 | 0"
  expect outcome(["3", "1; R W01 -3"]) == "0 1 | 0"
  expect outcome(["3", "4; U -2"]) == "3 3 | -2"
}

test "no report is different from a report of zero" {
  expect outcome(["0", each("..", "unlisted")]) == "0 no_report | 0"
  expect outcome(["..", "0"]) == "no_report 0 | 0"
  expect outcome(["..", "0; L W01 0"]) == "0 0 | 0"
  expect outcome(["3", "5; R W01 +2; N W02"]) == "5 no_report | 0"
}

test "a footnote that a week had no report takes back what looked like one" {
  expect outcome(["3", "3", "8; N W02"]) == "3 no_report 5 | 0"
  expect outcome(["3", "5", "8; N W02"]) == "3 no_report 3 | 2"
  expect outcome(["3", "1", "8; N W02"]) == "3 no_report unseparated | 5"
  expect outcome(["..", "6; L W01 4", "7; R W01 +1", "7; N W01"]) == "no_report 2 0 0 | 5"
  expect outcome(["3", "5", "8; N W02", "13; L W02 4"]) == "3 4 3 1 | 2"
  expect outcome(["3", "lost", "8; N W02"]) == "3 no_bulletin unseparated | 5"
}

test "a late report for a week at zero acts as an N footnote and then an L, in either table" {
  expect outcome(["4", "4", "12; L W02 5"]) == "4 5 3 | 0"
  expect outcome(["4", "4"], ["9; L W02 5"]) == "4 5 | 0"
  expect outcome(["4", "lost", "4", "10; L W03 5"]) == "4 no_bulletin unseparated 1 | 5"

  changes = ledger_of(["3", "0; R W01 -3", "0; L W01 0"], ["2; L W01 2"]).changes
  expect changes.filter(change => change.week == 1).map(change => "{change.kind} {change.cases}")
    == ["retracted 3", "retracted -3", "retracted 0", "late 2"]
}

test "after a silence, the rise is split only if every silent week has a footnote" {
  expect outcome(["3", "..", "13; L W02 4"]) == "3 4 6 | 0"
  expect outcome(["3", "..", "13; N W02", "15; L W02 2"]) == "3 2 10 0 | 0"
  expect outcome(["3", "..", "13", "15"]) == "3 no_report unseparated 2 | 10"
  expect outcome(["..", "..", "13; L W01 4"]) == "4 no_report unseparated | 9"
  expect outcome(["..", "13; R W01 +4"]) == "no_report unseparated | 13"
}

test "a lost bulletin's cases aren't given to the next week" {
  expect outcome(["3", "lost", "13", "15"]) == "3 no_bulletin unseparated 2 | 10"
  expect outcome(["3", "lost", "3"]) == "3 no_bulletin unseparated | 0"
  expect outcome(["lost", "9; L W01 4"]) == "4 unseparated | 5"
  expect outcome(["3", "lost", "..", "9; N W03"]) == "3 no_bulletin no_report unseparated | 6"
}

test "a change that fits no week is unassigned" {
  expect outcome(["3", "1"]) == "3 unseparated | -2"
  expect outcome(["3", "5; N W02"]) == "3 no_report | 2"
  expect outcome(["3", "9", "6; R W01 -4"]) == "3 6 1 | -4"
  expect outcome(["3", "9; L W01 4"]) == "3 2 | 4"
  expect outcome(["lost", "5", "8; R W01 +1"]) == "no_bulletin unseparated 2 | 6"
}

test "any unexplained fall holds back the next rise, and only that one" {
  expect outcome(["5", "3", "..", "9; N W03", "10"]) == "5 unseparated no_report unseparated 1 | 4"
  expect outcome(["5", "3", "9; N W03", "10"]) == "5 unseparated no_report 1 | 4"
  expect outcome(["5", "3; N W02", "9", "10"]) == "5 no_report unseparated 1 | 4"
  expect outcome(["5", "lost", "3", "9", "10"]) == "5 no_bulletin unseparated unseparated 1 | 4"
  expect outcome(["5", "6; R W01 +3", "9", "10"]) == "8 unseparated unseparated 1 | 1"
  expect outcome(["5", "3", "3; R W01 -1", "5"]) == "4 unseparated unseparated 2 | -1"
}

test "a footnote puts its row in doubt only if it contradicts a copy from a later day" {
  expect outcome(["7 on 10", "9; R W01 -8{each("", " on 09")}"]) == "7 unseparated | 2"
  expect outcome(["7 on 10", "9; R W01 -8 on {each(10, 11)}"]) == "7 10 | -8"
  expect outcome(["7 on 10", "9; R W01 -7"]) == "0 9 | 0"
  expect outcome(["7 on 10", "9; U -8"]) == "7 10 | -8"
  expect outcome(["0 on 10", "9; L W01 4"]) == "4 5 | 0"
  expect outcome(["0 on 10", "9; N W01"]) == "no_report 9 | 0"
  expect outcome([".. on 10", "9; L W01 4"]) == "4 5 | 0"
  expect outcome(["7", "8 on 10", "9; R W01 -8"]) == "7 1 9 | -8"
}

test "a row that's in doubt has no count, whatever its total, unless it's marked N" {
  expect outcome(["7 on 10", "14; L W01 7", "15"]) == "7 unseparated 1 | 7"
  expect outcome(["7 on 10", "8", "9; N W01"]) == "no_report 1 unseparated | 8"
  expect outcome(["7 on 10", "9; L W01 1; N W02"]) == "7 no_report | 2"
  expect outcome(["7 on 10", "2; N W01", "5", "6"]) == "no_report unseparated unseparated 1 | 5"
}

test "each change is listed with its kind and its week" {
  changes = ledger_of(["..", "9; L W01 4", "1; R W01 -1; R W02 -6; U +1"]).changes
  expect changes.map(change => "{change.kind} {change.week else 0} {change.cases}").join(", ")
    == "late 1 4, new 2 5, revised 1 -1, unplaceable 2 -6, undated 0 1, unexplained 0 -2"
}

test "only the changes that a week was given are retracted with it" {
  changes = ledger_of(["3", "6; R W01 +1", "6; R W01 -5", "6; N W01", "8; L W01 2"]).changes
  expect changes.filter(change => change.week == 1).map(change => "{change.kind} {change.cases}")
    == ["retracted 3", "retracted 1", "unplaceable -5", "late 2"]
}

test "even a small rise after a silence isn't given to the new week" {
  expect outcome(["3", each("..", "unlisted"), "4"]) == "3 no_report unseparated | 1"
  expect outcome(["3", "..", "5"]) == "3 no_report unseparated | 2"
  expect outcome(["3", "..", "3"]) == "3 no_report 0 | 0"
  expect outcome(["3", "..", "2"]) == "3 no_report unseparated | -1"
}

test "a footnote accounts only for the silent week that it names" {
  expect outcome(["..", "..", "13; L W02 4"]) == "no_report 4 unseparated | 9"
  expect outcome(["..", "..", "13; N {each("W01", "W02")}"])
    == "no_report no_report unseparated | 13"
  expect outcome(["..", "..", "..", "13; L W01 4; N W03"])
    == "4 no_report no_report unseparated | 9"
  expect outcome(["..", "..", "13; N W02; L W01 4"]) == "4 no_report 9 | 0"
}

test "each footnote code acts on last year's weeks as it would have within the year" {
  expect outcome(["3", "8"], ["9; R W01 +2; R W02 -1"]) == "5 4 | 0"
  expect outcome(["3", each("..", "lost")], ["7; L W02 4"]) == "3 4 | 0"
  expect outcome(["3", "8"], ["6; U -2"]) == "3 5 | -2"
  expect outcome(["3", "8"], ["8; N W02"]) == "3 no_report | 5"
  expect outcome(["3", "8"], ["8; N W02", "12; L W02 4"]) == "3 4 | 5"
  expect outcome(["3", "lost"], ["3; N W02"]) == "3 no_bulletin | 0"
  expect outcome(["3", "8"], ["4; R W01 -4"]) == "3 5 | -4"
  expect outcome(["3", ".."], ["8; L W01 4; R W02 +1"]) == "3 no_report | 5"
}

test "what a revised total's footnotes don't explain goes to no week" {
  expect outcome(["3", ".."], ["9"]) == "3 no_report | 6"
  expect outcome(["3", "8"], ["2; R W02 +1"]) == "3 6 | -7"
  expect outcome(["..", ".."], ["9; L W02 4"]) == "no_report 4 | 5"
  expect outcome(["3"], ["5; R W01 +2", each("unlisted", "lost"), "6; R W01 +1"]) == "6 | 0"
  expect ledger_of(["3"], ["3", "5", "4"]).changes.map(change => "{change.kind} {change.cases}")
    == ["new 3", "unexplained 2", "unexplained -1"]
}

test "only a row that's just like the district's previous revised one is a reprint" {
  expect outcome(["3", ".."], ["7; L W02 4", "7; L W02 4"]) == "3 4 | 0"
  expect outcome(["3"], ["9; R W01 +2", "9; R W01 +2"]) == "5 | 4"
  expect outcome(["3"], ["5; R W01 +2", "5", "5; R W01 +2"]) == "7 | -2"
  expect outcome(["3"], ["6; R W01 +2; U +1", "6; R W01 +2"]) == "7 | -1"
  expect outcome(["3"], ["5; R W01 +2", "5; R W01 +2; U +1"]) == "7 | -2"
  expect outcome(["3", "5; R W01 +2"], ["5; R W01 +2"]) == "7 0 | -2"
  expect outcome(["3", "5; R W01 +2", "5; R W01 +2"]) == "7 0 unseparated | -2"
}

test "a revised total of zero is a total, and being left out is none" {
  expect ledger_of([".."], ["0"]).has_total
  expect not ledger_of([".."], ["unlisted"]).has_total
}

// What the next total does with a silent week's cases. The Python module always prints a footnote,
// but other bulletins needn't.
type CatchUp = adds_with_footnote | adds_quietly | omits_with_footnote | omits_quietly
type Printing = total | silent(CatchUp) | lost
type FewCases = Int where 0 <= it <= 4
type TrueWeek { cases: FewCases, printing: Printing }
type TrueYear = List<TrueWeek> where it.size <= 53

fn as_printed(year: [TrueWeek]) -> List<Text> {
  var items = List<Text>(), total = 0, footnotes = ""
  for index, week in year {
    label = "W{(index + 1).zero_pad(2)}"
    if week.printing is :silent(catch_up) {
      items.push("..")
      if catch_up is :adds_with_footnote | :adds_quietly { total += week.cases }
      if catch_up is :adds_with_footnote { footnotes.add("; L {label} {week.cases}") }
      if catch_up is :omits_with_footnote { footnotes.add("; N {label}") }
    } else {
      total += week.cases
      items.push(if week.printing is :lost { "lost" } else { "{total}{footnotes}" })
      footnotes = ""
    }
  }

  items
}

test "a count is the week's true one, and is withheld only where there's doubt" (year: TrueYear) {
  items = as_printed(year)
  var is_in_doubt = false
  for index, figure in ledger_of(items.map(item => item[..])).figures {
    week = year[index]
    if figure is :reported(cases) { expect cases == week.cases }
    match week.printing {
      :total => {
        expect figure is :reported(_) or (is_in_doubt and figure is :unseparated)
        is_in_doubt = false
      }
      :silent(:adds_quietly | :omits_quietly) => {
        expect figure is :no_report
        is_in_doubt = true
      }
      :silent(_) => {}
      :lost => {
        expect figure is :no_bulletin
        is_in_doubt = true
      }
    }
  }
}

// If `fall` is above 0, the week's total is misprinted as that much less than the one before it.
type DippingWeek { cases: FewCases, undated: FewCases, fall: FewCases }
type DippingYear = List<DippingWeek> where it.size <= 53

test "a week gets its true count, or none if its total or the one before was printed too low" (
  year: DippingYear,
) {
  var items = List<Text>(), expected = List<Figure>(), total = 0, shown = 0
  for week in year {
    was_right = shown == total
    total += week.cases + week.undated
    shown = if 0 < week.fall <= shown { shown - week.fall + week.undated } else { total }
    items.push("{shown}; U +{week.undated}")
    expected.push(if was_right and shown == total { :reported(week.cases) } else { :unseparated })
  }

  expect ledger_of(items.map(item => item[..])).figures == expected
}

// A true revision of last year's first two weeks, and the bulletins after it that add nothing.
type Shift = Int where -2 <= it <= 2
type Echo = same | reordered | unlisted | lost
type Echoes = List<Echo> where it.size <= 3
type TrueRevision { first: Shift?, second: Shift?, undated: Shift?, echoes: Echoes }
type TrueRevisions = List<TrueRevision> where it.size <= 6

test "each revision of last year counts once, however often it's printed" (
  revisions: TrueRevisions,
) {
  var items = List<Text>(), once = List<Text>(), counts = [20, 20, 0]
  for revision in revisions {
    had = counts.sum()
    var codes = List<Text>()
    for at, (code, shift) in [
      ("R W01", revision.first),
      ("R W02", revision.second),
      ("U", revision.undated),
    ] {
      cases = shift else continue
      counts[at] += cases
      codes.push("; {code} {if cases < 0 { "" } else { "+" }}{cases}")
    }

    row = "{counts.sum()}{codes.join("")}"
    items.push(row)
    once.push(row)

    // No total could tell a reprint of this one from a new revision.
    if counts.sum() == had { continue }
    for echo in revision.echoes {
      once.push("unlisted")
      items.push(match echo {
        :same => row
        :reordered => "{counts.sum()}{codes.reversed().join("")}"
        :unlisted | :lost => echo.name
      })
    }
  }

  (weeks, printed_rows) = (["20", "40"], items.map(item => item[..]))
  expect outcome(weeks, printed_rows) == "{counts[0]} {counts[1]} | {counts[2]}"
  expect ledger_of(weeks, printed_rows).changes
    == ledger_of(weeks, once.map(item => item[..])).changes
}
