// Tries `write` through the command.
import server/scenarios {
  CommandResult, check_concurrent, main_host, read_file, run_command, write_file,
}
import ./main { prints, refuses, with_tool }
import ./samples { printed, reissued }

const counts = """
  year,bulletin,district,week,cases,published
  2026,1,Ashford,1,3,2026-01-09
  2026,1,Brook End,,,
  2026,2,Brook End,1,0,
  """

const two_weeks = """
  year,bulletin,district,week,cases,published
  2026,1,Ashford,1,3,
  2026,2,Ashford,2,4,
  """

const write_command = "write counts.csv --disease Measles --out new"

fn write_from(text: Str) -> CommandResult {
  write_file("counts.csv", text)
  run_command(write_command)
}

fn says_it_wrote(count: Int) -> CommandResult {
  prints(if count == 1 { "1 bulletin written" } else { "{count} bulletins written" })
}

// Every file on the machine, hidden or not.
fn all_files() -> Map<Text, List<u8>> { main_host().edit_disk(disk => disk.files) }

fn files_in(folder: Str) -> Map<Text, Text> {
  var found = Map<Text, Text>()
  for path, contents in all_files() {
    if path.strip_prefix("{folder}/") is some(name) { found[name] = contents.utf8_lossy() }
  }

  found
}

test "written bulletins read back" with scenarios {
  with_tool(() => {
    write_file("counts.csv", counts)
    expect run_command(write_command) == prints("2 bulletins written")
    expect run_command("totals new") == prints("""
      bulletin,published,district,status,total
      2026-W01,2026-01-09,Ashford,reported,3
      2026-W01,2026-01-09,Brook End,no_report,
      2026-W02,2026-01-15,Ashford,no_report,
      2026-W02,2026-01-15,Brook End,reported,0
      """)
  })
}

test "write adds to its earlier work, but replaces nothing" with scenarios {
  with_tool(() => {
    write_file("counts.csv", counts)
    expect run_command(write_command).exit_code == 0
    write_file("counts.csv", counts + "\n2026,3,Ashford,3,1,")
    expect run_command(write_command) == prints("1 bulletin written")

    write_file("counts.csv", counts + "\n2026,3,Ashford,3,2,\n2026,4,Ashford,4,1,")
    expect run_command(write_command)
      == refuses(1, "2026-W03.txt is already there, and is different")
    expect read_file("new/2026-W04.txt") is none
  })
}

test "two writes at once act as if one ran after the other" with scenarios {
  with_tool(() => {
    write_file("counts.csv", counts)
    check_concurrent(write_command, write_command.replace("Measles", each("Measles", "Mumps")))
  })
}

test "write counts only the files that it made" with scenarios {
  with_tool(() => {
    write_file(
      "new/2026-W01.txt",
      """
        WEEKLY DISEASE BULLETIN
        Disease: Measles
        Week: 2026-W01
        Published: 2026-01-08

        District  Total  Notes
        Ashford       3

        Footnotes
        END

        """,
    )

    expect write_from(two_weeks) == prints("1 bulletin written")
    expect write_from(two_weeks) == prints("0 bulletins written")
  })
}

fn expect_write_refused(disease: Str, refusal: CommandResult) {
  write_file("counts.csv", two_weeks)
  before = all_files()
  expect run_command("write counts.csv --disease {disease} --out b") == refusal
  expect all_files() == before
}

test "write doesn't add another disease to a folder" with scenarios {
  with_tool(() => {
    write_file("b/2025-W01.txt", printed("2025-W01", "2025-01-09", "Ashford  3"))
    expect_write_refused(
      "Mumps",
      refuses(1, "2026-W01.txt: it's about Mumps, but 2025-W01 is about Measles"),
    )

    expect run_command("totals b") == prints("""
      bulletin,published,district,status,total
      2025-W01,2025-01-09,Ashford,reported,3
      """)
  })
}

test "write doesn't repeat a week that's there under another name" with scenarios {
  with_tool(() => {
    write_file("b/first.txt", printed("2026-W01", "2026-01-08", "Ashford  3"))
    expect_write_refused("Measles", refuses(1, "first.txt: there are two bulletins for 2026-W01"))
  })
}

test "write adds a first issue beside its copy, but never in the copy's place" with scenarios {
  with_tool(() => {
    corrected = reissued("2026-01-27", printed("2026-W01", "2026-01-08", "Ashford  2"))
    write_file("b/2026-W01.txt", corrected)
    expect_write_refused("Measles", refuses(1, "2026-W01.txt is already there, and is different"))

    write_file("new/copy.txt", corrected)
    expect write_from(two_weeks) == prints("2 bulletins written")
    expect run_command("totals new") == prints("""
      bulletin,published,district,status,total
      2026-W01,2026-01-08,Ashford,reported,2
      2026-W02,2026-01-15,Ashford,reported,7
      """)
  })
}

test "write doesn't put a folder's dates out of order" with scenarios {
  with_tool(() => {
    write_file("b/2025-W52.txt", printed("2025-W52", "2026-01-09", "Ashford  3"))
    expect_write_refused(
      "Measles",
      refuses(1, "2026-W01.txt: the dates of 2026-W01 and 2025-W52 are out of order"),
    )
  })
}

test "write adds nothing to a folder with a bulletin that's damaged or unreadable" with scenarios {
  with_tool(() => {
    third = printed("2026-W03", "2026-01-22", "Ashford  10")
    write_file("b/3.txt", third.replace("END", ""))
    expect_write_refused(
      "Measles",
      refuses(1, "3.txt: line 7: the bulletin doesn't finish with END"),
    )

    write_file("b/3.txt", third)
    main_host().edit_disk(disk => { disk.denied = ["b/3.txt"] })
    expect_write_refused("Measles", refuses(2, `"b/3.txt": access is denied`))
  })
}

test "wherever a write is interrupted, a second one makes and counts the rest" with scenarios {
  with_tool(() => {
    write_file("counts.csv", two_weeks)
    simulate(() => { _ = run_command(write_command) })
    missing = ["new/2026-W01.txt", "new/2026-W02.txt"].count(path => read_file(path) is none)
    expect run_command(write_command) == says_it_wrote(missing)
    expect run_command("totals new") == prints("""
      bulletin,published,district,status,total
      2026-W01,2026-01-08,Ashford,reported,3
      2026-W02,2026-01-15,Ashford,reported,7
      """)
  })
}

test "two writes at once take turns, even if they'd make different files" with scenarios {
  with_tool(() => {
    write_file("counts.csv", two_weeks)
    write_file("earlier.csv", two_weeks.replace("2026", "2025"))
    check_concurrent(write_command, "write earlier.csv --disease Mumps --out new")
  })
}

test "counts that can't be printed are refused" with scenarios {
  with_tool(() => {
    expect write_from(counts.lines()[0]) == refuses(1, "there are no counts")
    expect write_from(counts.replace("1,3", "2,3"))
      == refuses(1, "2026-W01: Ashford: it can't report on week 2")
    expect write_from(counts.replace("2026,2", "99999999999,2"))
      == refuses(1, "99999999999 has no week 2")
    expect write_from(counts.replace("1,3", "1,x"))
      == refuses(1, "cases: must be a whole number, on line 2")
    expect write_from(counts.replace("2026-01-09", "0000-01-09"))
      == refuses(1, "published: can't be in the year 0, on line 2")
    expect read_file("new/2026-W01.txt") is none
  })
}

test "write refuses a district that's named like the heading" with scenarios {
  with_tool(() => {
    expect write_from("""
      year,bulletin,district,week,cases,published
      2026,1,Ashford,1,4,
      2026,1,REVISED TOTALS FOR,1,2025,
      """)
      == refuses(1, "the district 'REVISED TOTALS FOR' is named like last year's heading")
    expect files_in("new").is_empty()
  })
}

const across_years = """
  year,bulletin,district,week,cases,published,for_year
  2025,51,Ashford,51,30,,
  2025,52,Ashford,52,9,,2025
  2025,52,Brook End,51,4,,
  2026,1,Ashford,1,5,,
  2026,1,Ashford,52,2,,2025
  2026,2,Ashford,2,7,,
  2026,2,Ashford,,-1,,2025
  2026,2,Brook End,52,6,,2025
  """

test "write puts last year's cases in a table of revised totals" with scenarios {
  with_tool(() => {
    expect write_from(across_years) == prints("54 bulletins written")
    expect run_command("changes new") == prints("""
      year,district,bulletin,published,kind,week,cases
      2025,Ashford,2025-W51,2025-12-25,new,51,30
      2025,Ashford,2025-W52,2026-01-01,new,52,9
      2025,Ashford,2026-W01,2026-01-08,revised,52,2
      2025,Ashford,2026-W02,2026-01-15,undated,,-1
      2025,Brook End,2025-W52,2026-01-01,late,51,4
      2025,Brook End,2026-W02,2026-01-15,late,52,6
      2026,Ashford,2026-W01,2026-01-08,new,1,5
      2026,Ashford,2026-W02,2026-01-15,new,2,7
      """)
  })
}

test "a row for last year adds no bulletin to that year, and no district to this one"
    with scenarios {
  with_tool(() => {
    expect write_from("""
      year,bulletin,district,week,cases,published,for_year
      2025,1,Ashford,,,,
      2026,1,Ashford,52,3,2026-01-09,2025
      """)
      == prints("2 bulletins written")
    expect run_command("totals new") == prints("""
      bulletin,published,district,status,total
      2025-W01,2025-01-09,Ashford,no_report,
      2026-W01,2026-01-09,Ashford,last_year,3
      """)
  })
}

test "a row for last year that can't be printed is refused, and nothing is written" with scenarios {
  with_tool(() => {
    unlisted = "the counts don't list it in that year's bulletins"
    for (row, message) in [
      ("2026,3,Ashford,1,1,,2024", "a bulletin of 2026 can't report on 2024"),
      ("2026,3,Ashford,1,1,,2027", "a bulletin of 2026 can't report on 2027"),
      ("2026,3,Ashford,1,1,,0", "a bulletin of 2026 can't report on 0"),
      ("2026,3,Ashford,1,1,,x", "for_year: must be a whole number, on line 10"),
      ("2026,2,Ashford,52,,,2025", "2026-W02: Ashford, for 2025: a revision has no cases"),
      ("2026,3,Ashford,53,1,,2025", "2026-W03: Ashford, for 2025: it can't report on week 53"),
      ("2026,3,Ashford,0,1,,2025", "2026-W03: Ashford, for 2025: it can't report on week 0"),
      ("2026,3,Ashford,52,-12,,2025", "2026-W03: Ashford, for 2025: week 52 would have -1 cases"),
      ("2026,3,Ashford,50,-1,,2025", "2026-W03: Ashford, for 2025: week 50 would have -1 cases"),
      ("2026,3,Ashford,,-41,,2025", "2026-W03: Ashford, for 2025: its total would be -1"),
      ("2026,3,Carrow,52,1,,2025", "2026-W03: Carrow, for 2025: {unlisted}"),
      ("2027,1,Brook End,1,1,,2026", "2027-W01: Brook End, for 2026: {unlisted}"),
      ("2028,1,Ashford,1,1,,2027", "2028-W01: Ashford, for 2027: {unlisted}"),
    ] {
      expect write_from("{across_years}\n{row}") == refuses(1, message)
      expect files_in("new").is_empty()
    }
  })
}

test "for_year is the only column that may be left out" with scenarios {
  with_tool(() => {
    column = each("week", "cases", "published")
    refusal = write_from(across_years.replace(column, "other"))
    expect refusal.exit_code == 1 and refusal.stderr.contains(column)
  })
}

type Slot = Int where 0 <= it <= 3
type Naming = as_written | sorts_first | sorts_last | hidden | not_txt

type Contents =
  | as_written
  | retyped
  | other_disease
  | postponed
  | damaged
  | old_reader_refuses
  | corrected

type Existing { slot: Slot, naming: Naming, contents: Contents }
type Folder = List<Existing> where it.size <= 4

// Slot 0 comes before what `two_weeks` writes, and slot 3 comes after it.
const slots: List<(Text, Text)> = [
  ("2025-W52", "2026-01-01"),
  ("2026-W01", "2026-01-08"),
  ("2026-W02", "2026-01-15"),
  ("2026-W03", "2026-01-22"),
]

fn name_and_text(file: Existing, written: Map<Text, Text>) -> (Text, Text) {
  (week, published) = slots[file.slot]
  retyped = printed(week, published, "Ashford  3")
  name = match file.naming {
    :as_written => "{week}.txt"
    :sorts_first => "0{week}.TXT"
    :sorts_last => "é{week}.txt"
    :hidden => ".{week}.txt"
    :not_txt => "{week}.md"
  }

  text = match file.contents {
    :as_written => written.get("{week}.txt") else retyped
    :retyped => retyped
    :other_disease => retyped.replace("Measles", "Mumps")
    :postponed => retyped.replace(published, "2026-01-23")
    :damaged => retyped.replace("END", "")
    :old_reader_refuses => printed(week, published, "Ashford  3  *", "*  U +1")
    :corrected => reissued("2026-02-03", retyped)
  }

  (name, text)
}

test "write goes ahead exactly when copying its bulletins in would leave a readable folder" (
  folder: Folder,
) with scenarios {
  with_tool(() => {
    expect write_from(two_weeks).exit_code == 0
    written = files_in("new")
    expect written.size == 2
    before = Map.of(folder, file => name_and_text(file, written))
    var merged = copy before
    for name, text in written { _ = merged.get_or_insert(name, text) }
    for name, text in before { write_file("b/{name}", text) }
    for name, text in merged { write_file("by_hand/{name}", text) }

    reading = run_command("totals by_hand")
    writing = run_command("write counts.csv --disease Measles --out b")
    if written.keys().sorted().first_where(name => merged[name] != written[name]) is some(name) {
      expect writing == refuses(1, "{name} is already there, and is different")
    } else if reading.exit_code == 0 {
      expect writing == says_it_wrote(merged.size - before.size)
    } else {
      expect writing == reading
    }

    expect files_in("b") == if writing.exit_code == 0 { merged } else { before }
  })
}
