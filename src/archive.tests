import ./samples { printed }

const first = printed("2026-W01", "2026-01-08", "Ashford  3\nBrook End  ..")
const second = printed("2026-W02", "2026-01-15", "Ashford  5")

fn weeks_in(as_of: Str, texts: [Text]) -> Text {
  var archive = Archive.new(Date.parse(as_of))
  for text in texts {
    archive.add(text) catch Conflict { problem } { return problem }
  }

  archive.bulletins.map(held => "{held.week}").join(" ")
}

test "a bulletin is used from the day that it's published" {
  expect weeks_in("2026-01-07", [first, second]) == ""
  expect weeks_in("2026-01-14", [first, second]) == "2026-W01"
  expect weeks_in("2026-01-15", [second, first]) == "2026-W01 2026-W02"
}

test "a later bulletin has no effect, even if it's damaged or repeated" {
  expect weeks_in("2026-01-14", [first, second.replace("END", ""), second, second]) == "2026-W01"
  expect OldModule.read_totals.calls.size == 1
}

test "bulletins that contradict each other are refused" {
  expect weeks_in("", [first, first]) == "there are two bulletins for 2026-W01"
  expect weeks_in("", [first, second.replace("Measles", "Mumps")])
    == "it's about Mumps, but 2026-W01 is about Measles"

  postponed = first.replace("01-08", "01-16")
  expect weeks_in("", [postponed, second]) == "the dates of 2026-W02 and 2026-W01 are out of order"
  expect weeks_in("", [second, postponed]) == "the dates of 2026-W01 and 2026-W02 are out of order"
  expect weeks_in("", [first.replace("01-08", "01-15"), second]) == "2026-W01 2026-W02"
}

fn when_old_reader_says(totals: [(Text, Int?)]) -> Text {
  OldModule.read_totals.answer_next(Map.of_pairs(totals))
  weeks_in("", [first])
}

test "any difference from the old reader's totals is refused" {
  refusal = "the old reader disagrees about the total for"
  expect when_old_reader_says([("Brook End", none), ("Ashford", 3)]) == "2026-W01"
  expect when_old_reader_says([("Ashford", 4), ("Brook End", none)]) == "{refusal} Ashford"
  expect when_old_reader_says([("Ashford", 3), ("Brook End", 0)]) == "{refusal} Brook End"
  expect when_old_reader_says([("Ashford", 3)]) == "{refusal} Brook End"
  expect when_old_reader_says([("Ashford", 3), ("Brook End", none), ("X", 1)]) == "{refusal} X"
}

test "a bulletin that the old reader can't read is refused" {
  expect weeks_in("", [printed("2026-W01", "2026-01-08", "Ashford  3  *", "*  U +1")])
    == "the old reader refuses it: can't read the row 'Ashford  3  *'"
}
