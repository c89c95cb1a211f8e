// Calls legacy/bulletins.py. old_module.py answers the port.
import csv
import time { Date }

pub type PythonDate = Date where it.year >= 1, "can't be in the year 0"

// Cases that a district sent in time for one bulletin. The Python module checks the values.
pub data Report {
  year: Int,
  bulletin: Int,
  district: Text,
  week: Int?,
  cases: Int?,
  published: PythonDate?,
  for_year: Int? = none,  // The year before, if the cases revise last year.
}

pub Report is csv.Csv

pub data Document { name: Text, text: Text }

// A bulletin's two tables. A district that sent nothing has none.
pub data Totals { this_year: Map<Text, Int?>, last_year: Map<Text, Int?> }

// The Python module's reason for refusing its input.
pub data Rejected { reason: Text }

pub port OldModule {
  read_tables(text: Str) readonly -> Totals fails Rejected

  write_bulletins(disease: Str, reports: [Report]) readonly -> List<Document> fails Rejected
}
