// Tries corrected copies through the command.
import server/scenarios { run_command, write_file }
import ./main { first, prints, refuses, second, with_tool, write_folder }
import ./samples { printed, reissued }

const opening = printed("2026-W01", "2026-01-08", "Ashford  4\nBrook End  2")
const misprinted = printed("2026-W02", "2026-01-15", "Ashford  71\nBrook End  ..\nBrook Edn  5")
const mended = printed("2026-W02", "2026-01-15", "Ashford  12  a\nBrook End  5", "a  R W01 +1")
const following = printed("2026-W03", "2026-01-22", "Ashford  17\nBrook End  5")

// The copy comes either before its first issue or after every other bulletin.
fn issues_with_copy() -> List<Text> {
  var issues: List<Text> = [opening, misprinted, following]
  issues.insert(each(1, 3), reissued("2026-01-27", mended))
  issues
}

test "a corrected copy replaces the first issue in all four tables" with scenarios {
  with_tool(() => {
    write_folder("b", issues_with_copy())
    expect run_command("snapshot b") == prints("""
      year,district,week,status,cases
      2026,Ashford,1,reported,5
      2026,Ashford,2,reported,7
      2026,Ashford,3,reported,5
      2026,Ashford,,unassigned,0
      2026,Brook End,1,reported,2
      2026,Brook End,2,reported,3
      2026,Brook End,3,reported,0
      2026,Brook End,,unassigned,0
      """)
    expect run_command("changes b") == prints("""
      year,district,bulletin,published,kind,week,cases
      2026,Ashford,2026-W01,2026-01-08,new,1,4
      2026,Ashford,2026-W02,2026-01-15,revised,1,1
      2026,Ashford,2026-W02,2026-01-15,new,2,7
      2026,Ashford,2026-W03,2026-01-22,new,3,5
      2026,Brook End,2026-W01,2026-01-08,new,1,2
      2026,Brook End,2026-W02,2026-01-15,new,2,3
      2026,Brook End,2026-W03,2026-01-22,new,3,0
      """)
    expect run_command("delays b") == prints("""
      weeks_late,reports,added,withdrawn,net,percent_known
      0,6,21,0,21,95.5
      1,0,1,0,1,100.0
      unknown,0,0,0,0,
      """)
    expect run_command("totals b") == prints("""
      bulletin,published,district,status,total
      2026-W01,2026-01-08,Ashford,reported,4
      2026-W01,2026-01-08,Brook End,reported,2
      2026-W02,2026-01-15,Ashford,reported,12
      2026-W02,2026-01-15,Brook End,reported,5
      2026-W03,2026-01-22,Ashford,reported,17
      2026-W03,2026-01-22,Brook End,reported,5
      """)
  })
}

test "every table has the misprint until the day that the copy came out" with scenarios {
  with_tool(() => {
    write_folder("b", issues_with_copy())
    write_folder("first", [opening, misprinted, following])
    for table in ["snapshot", "delays", "changes", "totals"] {
      (before, after) = (run_command("{table} first"), run_command("{table} b"))
      expect before.exit_code == 0 and before != after
      expect run_command("{table} b --as-of 2026-01-26") == before
      expect run_command("{table} b --as-of 2026-01-27") == after
    }
  })
}

test "a week is unseparated if its footnotes contradict a copy that came out later" with scenarios {
  with_tool(() => {
    write_folder("b", [
      printed("2026-W01", "2026-01-08", "Ashford  4\nBrook End  4\nCarrow  4\nDale  4"),
      printed("2026-W02", "2026-01-15", "Ashford  70\nBrook End  ..\nCarrow  ..\nDale  11"),
      printed(
        "2026-W03",
        "2026-01-22",
        "Ashford  20  a\nBrook End  13  b\nCarrow  20  c\nDale  23  d",
        "a  R W02 -59\nb  N W02\nc  L W02 7\nd  R W02 +3",
      ),
    ])

    rows = "Ashford  11\nBrook End  11\nCarrow  11\nDale  11"
    write_file("b/2-copy.txt", reissued("2026-01-27", printed("2026-W02", "2026-01-15", rows)))
    expect run_command("snapshot b") == prints("""
      year,district,week,status,cases
      2026,Ashford,1,reported,4
      2026,Ashford,2,reported,7
      2026,Ashford,3,unseparated,
      2026,Ashford,,unassigned,9
      2026,Brook End,1,reported,4
      2026,Brook End,2,no_report,
      2026,Brook End,3,unseparated,
      2026,Brook End,,unassigned,9
      2026,Carrow,1,reported,4
      2026,Carrow,2,reported,7
      2026,Carrow,3,unseparated,
      2026,Carrow,,unassigned,9
      2026,Dale,1,reported,4
      2026,Dale,2,reported,10
      2026,Dale,3,reported,9
      2026,Dale,,unassigned,0
      """)
    expect run_command("snapshot b --as-of 2026-01-26") == prints("""
      year,district,week,status,cases
      2026,Ashford,1,reported,4
      2026,Ashford,2,reported,7
      2026,Ashford,3,reported,9
      2026,Ashford,,unassigned,0
      2026,Brook End,1,reported,4
      2026,Brook End,2,no_report,
      2026,Brook End,3,reported,9
      2026,Brook End,,unassigned,0
      2026,Carrow,1,reported,4
      2026,Carrow,2,reported,7
      2026,Carrow,3,reported,9
      2026,Carrow,,unassigned,0
      2026,Dale,1,reported,4
      2026,Dale,2,reported,10
      2026,Dale,3,reported,9
      2026,Dale,,unassigned,0
      """)
  })
}

test "a copy whose week is unseparated has no count to contradict" with scenarios {
  with_tool(() => {
    write_folder("b", [
      reissued("2026-01-27", printed("2026-W02", "2026-01-15", "Ashford  11")),
      printed("2026-W02", "2026-01-15", "Ashford  70"),
      printed("2026-W03", "2026-01-22", "Ashford  20  a", "a  R W02 -59"),
    ])

    expect run_command("snapshot b") == prints("""
      year,district,week,status,cases
      2026,Ashford,1,no_bulletin,
      2026,Ashford,2,unseparated,
      2026,Ashford,3,reported,68
      2026,Ashford,,unassigned,-48
      """)
  })
}

fn copy_from(day: Str, rows: Str, footnotes: Str) -> Text {
  reissued(day, printed("2027-W01", "2027-01-14", rows, footnotes))
}

test "the latest copy wins whole, and needs no first issue" with scenarios {
  with_tool(() => {
    revisions = "Revised totals for 2026\nAshford  49  a\nBrook End  14"
    write_folder("b", [
      copy_from("2027-01-20", "Ashford  6\n{revisions}", "a  L W53 4"),
      copy_from("2027-02-02", "Ashford  5\nRevised totals for 2026\nAshford  48  a", "a  L W53 3"),
      copy_from("2027-01-15", "Ashford  7\n{revisions}", "a  L W53 4"),
    ])

    expect run_command("totals b") == prints("""
      bulletin,published,district,status,total
      2027-W01,2027-01-14,Ashford,reported,5
      2027-W01,2027-01-14,Ashford,last_year,48
      """)
    expect run_command("totals b --as-of 2027-01-14")
      == refuses(1, "the folder has no bulletins published by 2027-01-14")
  })
}

test "a bad copy is refused by its file's name, and a clash by its week" with scenarios {
  with_tool(() => {
    write_file("same_day/one.txt", opening)
    write_file("same_day/copy.txt", reissued("2026-01-15", mended))
    expect run_command("snapshot same_day")
      == refuses(1, "copy.txt: line 5: expected Reissued: and a date later than 2026-01-15")

    write_file("redated/one.txt", misprinted)
    write_file("redated/two.txt", reissued("2026-01-27", mended.replace("01-15", "01-16")))
    expect run_command("snapshot redated")
      == refuses(1, "two.txt: two issues for 2026-W02 have different Published dates")

    write_file("tied/a.txt", reissued("2026-02-03", mended))
    write_file("tied/b.txt", reissued("2026-01-27", mended))
    write_file("tied/c.txt", reissued("2026-01-27", misprinted))
    expect run_command("snapshot tied")
      == refuses(1, "c.txt: there are two bulletins for 2026-W02 reissued on 2026-01-27")
  })
}

test "a copy with a bad date stops every snapshot that it might belong in" with scenarios {
  with_tool(() => {
    write_folder("in", [first, second])
    before = run_command("snapshot in --as-of 2026-01-14")
    write_file("in/2.txt", reissued(each("2026-01-15", "2026-01-10", "2026-01-2?"), second))
    expect run_command("snapshot in{each("", " --as-of 2026-01-15")}")
      == refuses(1, "2.txt: line 5: expected Reissued: and a date later than 2026-01-15")
    expect before.exit_code == 0 and run_command("snapshot in --as-of 2026-01-14") == before
  })
}
