// Python prints bulletins from generated reports, and the snapshots have to recover those reports.
import time { Date }
import ./ledger { Figure }
import ./old_module { OldModule, Report }

type District = north | south
type SmallWeek = Int where 1 <= it <= 6
type SmallCount = Int where 0 <= it <= 9

// By one bulletin, a district says what a week's count now is, or with no week adds some cases.
type Statement { district: District, bulletin: SmallWeek, week: SmallWeek?, cases: SmallCount }

// The model: a week's count is what the district last said it was.
fn last_said(statements: [Statement], district: District, week: Int) -> Int? {
  statements.last_where(said => said.district == district and said.week == week)?.cases
}

fn reports_for(statements: [Statement]) -> List<Report> {
  var reports = List<Report>()
  for at, said in statements {
    had = if said.week is some(week) { last_said(statements[..at], said.district, week) } else { 0 }
    reports.push(Report {
      year: 2026,
      bulletin: said.bulletin,
      district: said.district.name,
      week: said.week,
      cases: said.cases - (had else 0),
      published: none,
    })
  }

  reports
}

// A district can't speak of a week that's still to come, so that becomes the current one.
fn in_order(drawn: [Statement]) -> List<Statement> {
  drawn
    .map(said => Statement { ..said, week: said.week.map(week => min(week, said.bulletin)) })
    .sorted_by(said => said.bulletin)
}

fn thursday_after(week: Int) -> Date? { (try Date.of(2026, 1, 1)).plus_days(7 * week) }

test "a snapshot is what each district had said by then" (drawn: List<Statement>, now: SmallWeek) {
  statements = in_order(drawn)
  var archive = Archive.new(thursday_after(now))
  for document in OldModule.write_bulletins("Measles", reports_for(statements)) {
    archive.add(document.text)
  }

  known = statements.filter(said => said.bulletin <= now)
  found = accounts(archive)
  heard_from = District.all.filter(district => known.any(said => said.district == district))
  expect found.size == heard_from.size
  for at, district in heard_from {
    expect found[at].district == district.name
    expected = List.filled_by(min(now, statements[statements.size - 1].bulletin), index => {
      if last_said(known, district, index + 1) is some(cases) {
        Figure.reported(cases)
      } else {
        Figure.no_report
      }
    })

    expect found[at].ledger.figures == expected
    expect found[at].ledger.unassigned
      == known
        .filter(said => said.district == district and said.week is none)
        .sum(said => said.cases)
  }
}

// Weeks 1 to 3 here stand for the last three of 2026, and 4 to 6 for the first three of 2027.
fn across_new_year(week: Int) -> (Int, Int) {
  if week <= 3 { (2026, week + 50) } else { (2027, week - 3) }
}

test "a snapshot is what each district had said by then, across the new year" (
  drawn: List<Statement>,
  now: SmallWeek,
) {
  statements = in_order(drawn)

  // Both districts are listed in 2026, and its bulletins run to the end. Every undated correction
  // is for that year.
  var reports = District.all.map(district => {
    Report {
      year: 2026,
      bulletin: 53,
      district: district.name,
      week: none,
      cases: none,
      published: none,
    }
  })

  for report in reports_for(statements) {
    (year, bulletin) = across_new_year(report.bulletin)
    named = report.week.map(week => across_new_year(week))
    reports.push(Report { ..report, year, bulletin, week: named?.1, for_year: named?.0 else 2026 })
  }

  var archive = Archive.new(thursday_after(now + 50))
  for document in OldModule.write_bulletins("Measles", reports) { archive.add(document.text) }

  known = statements.filter(said => said.bulletin <= now)
  found = accounts(archive)
  for district in District.all {
    own = found.filter(account => account.district == district.name)
    for index in 1..=6 {
      (year, number) = across_new_year(index)
      ledger = own.first_where(account => account.year == year)?.ledger
      expect (ledger?.figures.get(number - 1)?.cases()) == last_said(known, district, index)
    }

    undated = known.filter(said => said.district == district and said.week is none)
    for account in own {
      expect account.ledger.unassigned
        == if account.year == 2026 { undated.sum(said => said.cases) } else { 0 }
    }
  }
}

test "losing a bulletin never puts a wrong count on a later week" (
  drawn: List<Statement>,
  lost: SmallWeek,
) {
  statements = in_order(drawn)
  var archive = Archive.new(none)
  for at, document in OldModule.write_bulletins("Measles", reports_for(statements)) {
    if at + 1 != lost { archive.add(document.text) }
  }

  for account in accounts(archive) {
    district = District.from_name(account.district) else panic("only these were written")
    for index, figure in account.ledger.figures {
      if index + 1 > lost and figure is :reported(cases) {
        expect last_said(statements, district, index + 1) == cases
      }
    }
  }
}
