// The tables that the command prints, as CSV. A number that isn't known is an empty cell.
import csv
import ./archive { Archive }

// District names come from the bulletins, so a spreadsheet mustn't run them as formulas.
fn start_table(columns: [Text]) -> csv.Writer {
  var out = csv.Writer.for_people(',', line_ending: :lf)
  out.write_row(columns)
  out
}

fn cell(number: Int?) -> Text {
  if number is some(known) { "{known}" } else { "" }
}

pub fn totals(archive: Archive) -> Text {
  var out = start_table(["bulletin", "published", "district", "status", "total"])
  for bulletin in archive.bulletins {
    for district, row in bulletin.rows {
      status = if row is none { "no_report" } else { "reported" }
      out.write_row(["{bulletin.week}", "{bulletin.published}", district, status, cell(row?.total)])
    }
  }

  out.take_text()
}
