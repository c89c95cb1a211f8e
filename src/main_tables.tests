// Tries the four tables through the command.
import server/scenarios { run_command, write_file }
import ./main { first, no_bulletin_rows, prints, second, with_tool, write_folder }
import ./samples { printed }

test "totals lists every printed total" with scenarios {
  with_tool(() => {
    write_folder("in", [first, second])
    expect run_command("totals in") == prints("""
      bulletin,published,district,status,total
      2026-W01,2026-01-08,Ashford,reported,3
      2026-W01,2026-01-08,Brook End,no_report,
      2026-W02,2026-01-15,Ashford,reported,9
      2026-W02,2026-01-15,Brook End,reported,0
      """)
  })
}

test "a snapshot shows the counts as they stood" with scenarios {
  with_tool(() => {
    write_folder("in", [first, second])
    expect run_command("snapshot in --as-of 2026-01-14") == prints("""
      year,district,week,status,cases
      2026,Ashford,1,reported,3
      2026,Ashford,,unassigned,0
      2026,Brook End,1,no_report,
      """)
    expect run_command("snapshot in --as-of 2026-01-15") == prints("""
      year,district,week,status,cases
      2026,Ashford,1,reported,5
      2026,Ashford,2,reported,5
      2026,Ashford,,unassigned,-1
      2026,Brook End,1,no_report,
      2026,Brook End,2,reported,0
      2026,Brook End,,unassigned,0
      """)
  })
}

test "no table shows a trace of a later bulletin" with scenarios {
  with_tool(() => {
    write_folder("in", [first, second])
    command = "{each("snapshot", "delays", "changes", "totals")} in --as-of 2026-01-21"
    before = run_command(command)
    write_file("in/0.txt", printed("2026-W03", "2026-01-22", "Ashford  1  a\nNew  4", "a  U -8"))
    write_file("in/4.txt", printed("damaged", "2026-01-29", "?"))
    expect before.exit_code == 0 and run_command(command) == before
  })
}

test "totals start again in a new year, and a missing bulletin is shown" with scenarios {
  with_tool(() => {
    write_file("years/b.txt", printed("2026-W53", "2027-01-07", "Ashford  90"))
    write_file("years/a.txt", printed("2027-W01", "2027-01-14", "Ashford  2"))
    expect run_command("snapshot years").stdout.ends_with("""
      2026,Ashford,52,no_bulletin,
      2026,Ashford,53,unseparated,
      2026,Ashford,,unassigned,90
      2027,Ashford,1,reported,2
      2027,Ashford,,unassigned,0

      """)
  })
}

test "a year's lost last weeks are shown once the next year has a bulletin" with scenarios {
  with_tool(() => {
    write_folder("b", [
      printed("2026-W50", "2026-12-17", "Ashford  30\nCarrow  .."),
      printed("2026-W51", "2026-12-24", "Ashford  37\nCarrow  .."),
      printed("2027-W01", "2027-01-14", "Ashford  5"),
    ])

    expect run_command("snapshot b --as-of 2027-01-13") == prints("""
      year,district,week,status,cases
      {no_bulletin_rows(2026, "Ashford", 49)}
      2026,Ashford,50,unseparated,
      2026,Ashford,51,reported,7
      2026,Ashford,,unassigned,30
      {no_bulletin_rows(2026, "Carrow", 49)}
      2026,Carrow,50,no_report,
      2026,Carrow,51,no_report,
      """)
    expect run_command("snapshot b") == prints("""
      year,district,week,status,cases
      {no_bulletin_rows(2026, "Ashford", 49)}
      2026,Ashford,50,unseparated,
      2026,Ashford,51,reported,7
      2026,Ashford,52,no_bulletin,
      2026,Ashford,53,no_bulletin,
      2026,Ashford,,unassigned,30
      {no_bulletin_rows(2026, "Carrow", 49)}
      2026,Carrow,50,no_report,
      2026,Carrow,51,no_report,
      2026,Carrow,52,no_bulletin,
      2026,Carrow,53,no_bulletin,
      2027,Ashford,1,reported,5
      2027,Ashford,,unassigned,0
      """)
  })
}

test "a year of 52 weeks ends there, and a year with no bulletin has no rows" with scenarios {
  with_tool(() => {
    write_folder("b", [
      printed("2025-W51", "2025-12-25", "Ashford  9"),
      printed("2027-W01", "2027-01-14", "Ashford  0"),
    ])

    expect run_command("snapshot b") == prints("""
      year,district,week,status,cases
      {no_bulletin_rows(2025, "Ashford", 50)}
      2025,Ashford,51,unseparated,
      2025,Ashford,52,no_bulletin,
      2025,Ashford,,unassigned,9
      2027,Ashford,1,reported,0
      2027,Ashford,,unassigned,0
      """)
  })
}

test "a total that was only carried forward isn't a zero once a footnote says so" with scenarios {
  with_tool(() => {
    write_folder("carried", [
      printed("2026-W01", "2026-01-08", "Ashford  3"),
      printed("2026-W02", "2026-01-15", "Ashford  3"),
      printed("2026-W03", "2026-01-22", "Ashford  8  a", "a  N W02"),
      printed("2026-W04", "2026-01-29", "Ashford  13  a", "a  L W02 4"),
    ])

    week_two = ["15", "22", "29"].map(day => {
      "{run_command("snapshot carried --as-of 2026-01-{day}").stdout.lines()[2]}"
    })

    expect week_two
      == ["2026,Ashford,2,reported,0", "2026,Ashford,2,no_report,", "2026,Ashford,2,reported,4"]
    expect run_command("delays carried") == prints("""
      weeks_late,reports,added,withdrawn,net,percent_known
      0,3,9,0,9,69.2
      1,0,0,0,0,69.2
      2,1,4,0,4,100.0
      unknown,0,0,0,0,
      """)
  })
}

test "the rise after an unexplained fall isn't given to its week" with scenarios {
  with_tool(() => {
    write_folder("b", [
      printed("2026-W01", "2026-01-08", "Ashford  40\nBrook End  40\nCarrow  40\nDale  40"),
      printed(
        "2026-W02",
        "2026-01-15",
        "Ashford  0\nBrook End  0\nCarrow  38  a\nDale  38",
        "a  U -2",
      ),
      printed(
        "2026-W03",
        "2026-01-22",
        "Ashford  52\nBrook End  0\nCarrow  45\nDale  41  a",
        "a  R W01 +3",
      ),
      printed("2026-W04", "2026-01-29", "Ashford  60\nBrook End  52\nCarrow  45\nDale  46"),
      printed("2026-W05", "2026-02-05", "Ashford  61\nBrook End  55\nCarrow  47\nDale  50"),
    ])

    expect run_command("snapshot b") == prints("""
      year,district,week,status,cases
      2026,Ashford,1,reported,40
      2026,Ashford,2,unseparated,
      2026,Ashford,3,unseparated,
      2026,Ashford,4,reported,8
      2026,Ashford,5,reported,1
      2026,Ashford,,unassigned,12
      2026,Brook End,1,reported,40
      2026,Brook End,2,unseparated,
      2026,Brook End,3,reported,0
      2026,Brook End,4,unseparated,
      2026,Brook End,5,reported,3
      2026,Brook End,,unassigned,12
      2026,Carrow,1,reported,40
      2026,Carrow,2,reported,0
      2026,Carrow,3,reported,7
      2026,Carrow,4,reported,0
      2026,Carrow,5,reported,2
      2026,Carrow,,unassigned,-2
      2026,Dale,1,reported,43
      2026,Dale,2,unseparated,
      2026,Dale,3,reported,0
      2026,Dale,4,unseparated,
      2026,Dale,5,reported,4
      2026,Dale,,unassigned,3
      """)
  })
}

test "a late report takes the place of a zero, but not of a week's cases" with scenarios {
  with_tool(() => {
    write_folder("b", [
      printed("2026-W01", "2026-01-08", "Ashford  4\nBrook End  4"),
      printed("2026-W02", "2026-01-15", "Ashford  4\nBrook End  6"),
      printed("2026-W03", "2026-01-22", "Ashford  12  a\nBrook End  14  a", "a  L W02 5"),
    ])

    expect run_command("changes b") == prints("""
      year,district,bulletin,published,kind,week,cases
      2026,Ashford,2026-W01,2026-01-08,new,1,4
      2026,Ashford,2026-W02,2026-01-15,retracted,2,0
      2026,Ashford,2026-W03,2026-01-22,late,2,5
      2026,Ashford,2026-W03,2026-01-22,new,3,3
      2026,Brook End,2026-W01,2026-01-08,new,1,4
      2026,Brook End,2026-W02,2026-01-15,new,2,2
      2026,Brook End,2026-W03,2026-01-22,unplaceable,2,5
      2026,Brook End,2026-W03,2026-01-22,new,3,3
      """)
    expect run_command("delays b") == prints("""
      weeks_late,reports,added,withdrawn,net,percent_known
      0,5,16,0,16,76.2
      1,1,5,0,5,100.0
      unknown,0,5,0,5,
      """)
  })
}

test "changes says where each case came from" with scenarios {
  with_tool(() => {
    write_folder("in", [first, second])
    expect run_command("changes in") == prints("""
      year,district,bulletin,published,kind,week,cases
      2026,Ashford,2026-W01,2026-01-08,new,1,3
      2026,Ashford,2026-W02,2026-01-15,revised,1,2
      2026,Ashford,2026-W02,2026-01-15,undated,,-1
      2026,Ashford,2026-W02,2026-01-15,new,2,5
      2026,Brook End,2026-W02,2026-01-15,new,2,0
      """)
  })
}

test "delays says how much was known after each week" with scenarios {
  with_tool(() => {
    write_folder("in", [first, second])
    expect run_command("delays in") == prints("""
      weeks_late,reports,added,withdrawn,net,percent_known
      0,3,8,0,8,80.0
      1,0,2,0,2,100.0
      unknown,0,0,1,-1,
      """)

    write_folder("quiet", [printed("2026-W01", "2026-01-08", "Ashford  0")])
    expect run_command("delays quiet").stdout.lines()[1] == "0,1,0,0,0,"
    write_folder("quiet", [printed("2026-W01", "2026-01-08", "Ashford  1")])
    expect run_command("delays quiet").stdout.lines()[1] == "0,1,1,0,1,100.0"
  })
}

test "a silence may end with an L footnote, an N or neither, or may never end" with scenarios {
  with_tool(() => {
    write_folder("b", [
      printed("2026-W01", "2026-01-08", "Ashford  3\nBrook End  3\nCarrow  3\nDale  .."),
      printed("2026-W02", "2026-01-15", "Ashford  ..\nCarrow  ..\nDale  .."),
      printed(
        "2026-W03",
        "2026-01-22",
        "Ashford  13  a\nBrook End  13\nCarrow  13  b\nDale  ..",
        "a  L W02 4\nb  N W02",
      ),
      printed(
        "2026-W04",
        "2026-02-03",
        "Ashford  12  a,b\nBrook End  15\nCarrow  13  c\nDale  ..",
        "a  R W01 -2\nb  U -1\nc  N W04",
      ),
    ])

    expect run_command("snapshot b") == prints("""
      year,district,week,status,cases
      2026,Ashford,1,reported,1
      2026,Ashford,2,reported,4
      2026,Ashford,3,reported,6
      2026,Ashford,4,reported,2
      2026,Ashford,,unassigned,-1
      2026,Brook End,1,reported,3
      2026,Brook End,2,no_report,
      2026,Brook End,3,unseparated,
      2026,Brook End,4,reported,2
      2026,Brook End,,unassigned,10
      2026,Carrow,1,reported,3
      2026,Carrow,2,no_report,
      2026,Carrow,3,reported,10
      2026,Carrow,4,no_report,
      2026,Carrow,,unassigned,0
      2026,Dale,1,no_report,
      2026,Dale,2,no_report,
      2026,Dale,3,no_report,
      2026,Dale,4,no_report,
      """)
    expect run_command("delays b") == prints("""
      weeks_late,reports,added,withdrawn,net,percent_known
      0,5,25,0,25,80.6
      1,3,8,0,8,106.5
      2,0,0,0,0,106.5
      3,0,0,0,0,106.5
      4,0,0,2,-2,100.0
      unknown,0,10,1,9,
      """)
  })
}

test "an unplaceable L stays unassigned, and a fall in a week marked N still counts"
    with scenarios {
  with_tool(() => {
    write_folder("b", [
      printed("2026-W01", "2026-01-08", "Ashford  4\nBrook End  5"),
      printed("2026-W02", "2026-01-15", "Ashford  6\nBrook End  3  a", "a  N W02"),
      printed("2026-W03", "2026-01-22", "Ashford  14  a\nBrook End  9", "a  L W02 5"),
      printed("2026-W04", "2026-01-29", "Ashford  13  a\nBrook End  10", "a  R W02 -2"),
    ])

    expect run_command("changes b") == prints("""
      year,district,bulletin,published,kind,week,cases
      2026,Ashford,2026-W01,2026-01-08,new,1,4
      2026,Ashford,2026-W02,2026-01-15,new,2,2
      2026,Ashford,2026-W03,2026-01-22,unplaceable,2,5
      2026,Ashford,2026-W03,2026-01-22,new,3,3
      2026,Ashford,2026-W04,2026-01-29,revised,2,-2
      2026,Ashford,2026-W04,2026-01-29,new,4,1
      2026,Brook End,2026-W01,2026-01-08,new,1,5
      2026,Brook End,2026-W02,2026-01-15,unexplained,,-2
      2026,Brook End,2026-W03,2026-01-22,unexplained,,6
      2026,Brook End,2026-W04,2026-01-29,new,4,1
      """)
  })
}
