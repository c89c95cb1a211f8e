// The tables that the command prints, as CSV. A number that isn't known is an empty cell.
import csv
import ./archive { Archive }
import ./delays { Delays, Tally }
import ./ledger { Figure }
import ./snapshot { accounts }

// Forecasting programs read these, so names go out unaltered, and negative numbers unquoted.
fn start_table(columns: [Text]) -> csv.Writer {
  var out = csv.Writer.for_programs(',', line_ending: :lf)
  out.write_row(columns)
  out
}

fn cell(number: Int?) -> Text {
  claim result.is_empty() == (number is none)

  if number is some(known) { "{known}" } else { "" }
}

pub fn totals(archive: Archive) -> Text {
  var out = start_table(["bulletin", "published", "district", "status", "total"])
  for bulletin in archive.bulletins {
    for district, row in bulletin.rows {
      status = if row is none { "no_report" } else { "reported" }
      out.write_row(["{bulletin.week}", "{bulletin.published}", district, status, cell(row?.total)])
    }

    for district, row in bulletin.last_year_rows {
      out.write_row([
        "{bulletin.week}",
        "{bulletin.published}",
        district,
        "last_year",
        cell(row?.total),
      ])
    }
  }

  out.take_text()
}

table status(figure: Figure) -> Str {
  :reported(_) => "reported"
  :no_report   => "no_report"
  :no_bulletin => "no_bulletin"
  :unseparated => "unseparated"
}

pub fn weekly_counts(archive: Archive) -> Text {
  var out = start_table(["year", "district", "week", "status", "cases"])
  for account in accounts(archive) {
    year = "{account.year}"
    for index, figure in account.ledger.figures {
      out.write_row([year, account.district, "{index + 1}", status(figure), cell(figure.cases())])
    }

    // A district that has never reported has no total, and nothing should suggest that it's zero.
    if account.ledger.has_total {
      out.write_row([year, account.district, "", "unassigned", "{account.ledger.unassigned}"])
    }
  }

  out.take_text()
}

pub fn changes(archive: Archive) -> Text {
  var out = start_table(["year", "district", "bulletin", "published", "kind", "week", "cases"])
  for account in accounts(archive) {
    for change in account.ledger.changes {
      out.write_row([
        "{account.year}",
        account.district,
        "{change.bulletin}",
        "{change.published}",
        change.kind.name,
        cell(change.week),
        "{change.cases}",
      ])
    }
  }

  out.take_text()
}

pub fn reporting_delays(archive: Archive) -> Text {
  var delays = Delays {}
  for account in accounts(archive) {
    for change in account.ledger.changes { delays.add(change, account.year) }
  }

  var out = start_table(["weeks_late", "reports", "added", "withdrawn", "net", "percent_known"])
  assigned = delays.by_weeks.sum(tally => tally.net())
  var known = 0
  for weeks, tally in delays.by_weeks {
    known += tally.net()
    percent = if assigned == 0 { "" } else { (100.0 * F64(known) / F64(assigned)).to_fixed(1) }
    out.write_row(delay_row("{weeks}", tally, percent))
  }

  out.write_row(delay_row("unknown", delays.unknown, ""))
  out.take_text()
}

fn delay_row(label: Str, tally: Tally, percent: Str) -> List<Text> {
  [label, "{tally.reports}", "{tally.added}", "{tally.withdrawn}", "{tally.net()}", percent]
}
