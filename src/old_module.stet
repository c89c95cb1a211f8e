// Calls legacy/bulletins.py. old_module.py answers the port.
import csv
import time { Date }

pub type PythonDate = Date where it.year >= 1, "can't be in the year 0"

// Cases that a district sent in time for one bulletin. The Python module checks the values.
pub data Report {
  year: Int,
  bulletin: Int,
  district: Text,
  week: Int?,
  cases: Int?,
  published: PythonDate?,
}

pub Report is csv.Csv

pub data Document { name: Text, text: Text }

// The Python module's reason for refusing its input.
pub data Rejected { reason: Text }

pub port OldModule {
  // A district that sent nothing has none.
  read_totals(text: Str) readonly -> Map<Text, Int?> fails Rejected

  write_bulletins(disease: Str, reports: [Report]) readonly -> List<Document> fails Rejected
}
