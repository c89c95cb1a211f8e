// Tries last year's table of revised totals through the command.
import server/scenarios { run_command, write_file }
import ./main { no_bulletin_rows, prints, refuses, with_tool, write_folder }
import ./samples { printed }

const new_year: List<Text> = [
  printed("2026-W51", "2026-12-24", "Ashford  30\nBrook End  8"),
  printed("2026-W52", "2026-12-31", "Ashford  37\nBrook End  10"),
  printed("2026-W53", "2027-01-07", "Ashford  46\nBrook End  .."),
  printed(
    "2027-W01",
    "2027-01-14",
    "Ashford  5\nRevised totals for 2026\nAshford  49  a,b\nBrook End  14  c",
    "a  R W52 +1\nb  R W53 +2\nc  L W53 4",
  ),
  printed(
    "2027-W02",
    "2027-01-21",
    "Ashford  13  a\nRevised totals for 2026\nBrook End  15  b,c,d",
    "a  R W01 +1\nb  U -1\nc  R W53 +3\nd  R W51 +1",
  ),
  printed(
    "2027-W03",
    "2027-01-28",
    "Ashford  13\nRevised totals for 2026\nAshford  49  a",
    "a  N W52",
  ),
]

test "totals lists last year's rows after the bulletin's own" with scenarios {
  with_tool(() => {
    write_folder("b", new_year)
    expect run_command("totals b") == prints("""
      bulletin,published,district,status,total
      2026-W51,2026-12-24,Ashford,reported,30
      2026-W51,2026-12-24,Brook End,reported,8
      2026-W52,2026-12-31,Ashford,reported,37
      2026-W52,2026-12-31,Brook End,reported,10
      2026-W53,2027-01-07,Ashford,reported,46
      2026-W53,2027-01-07,Brook End,no_report,
      2027-W01,2027-01-14,Ashford,reported,5
      2027-W01,2027-01-14,Ashford,last_year,49
      2027-W01,2027-01-14,Brook End,last_year,14
      2027-W02,2027-01-21,Ashford,reported,13
      2027-W02,2027-01-21,Brook End,last_year,15
      2027-W03,2027-01-28,Ashford,reported,13
      2027-W03,2027-01-28,Ashford,last_year,49
      """)
  })
}

test "totals keeps last year's rows in their printed order" with scenarios {
  with_tool(() => {
    write_folder("b", [printed("2026-W01", "2026-01-08", "Revised totals for 2025\nB  1\nA  0")])
    expect run_command("totals b") == prints("""
      bulletin,published,district,status,total
      2026-W01,2026-01-08,B,last_year,1
      2026-W01,2026-01-08,A,last_year,0
      """)
  })
}

test "a snapshot shows last year as it had been revised by then" with scenarios {
  with_tool(() => {
    write_folder("b", new_year)
    expect run_command("snapshot b --as-of 2027-01-14") == prints("""
      year,district,week,status,cases
      {no_bulletin_rows(2026, "Ashford", 50)}
      2026,Ashford,51,unseparated,
      2026,Ashford,52,reported,8
      2026,Ashford,53,reported,11
      2026,Ashford,,unassigned,30
      {no_bulletin_rows(2026, "Brook End", 50)}
      2026,Brook End,51,unseparated,
      2026,Brook End,52,reported,2
      2026,Brook End,53,reported,4
      2026,Brook End,,unassigned,8
      2027,Ashford,1,reported,5
      2027,Ashford,,unassigned,0
      """)
    expect run_command("snapshot b --as-of 2027-01-13").stdout.contains("Ashford,53,reported,9\n")
  })
}

test "changes lists a revision under the year revised, with its bulletin" with scenarios {
  with_tool(() => {
    write_folder("b", new_year)
    expect run_command("changes b") == prints("""
      year,district,bulletin,published,kind,week,cases
      2026,Ashford,2026-W51,2026-12-24,unexplained,,30
      2026,Ashford,2026-W52,2026-12-31,retracted,52,7
      2026,Ashford,2026-W53,2027-01-07,new,53,9
      2026,Ashford,2027-W01,2027-01-14,retracted,52,1
      2026,Ashford,2027-W01,2027-01-14,revised,53,2
      2026,Brook End,2026-W51,2026-12-24,unexplained,,8
      2026,Brook End,2026-W52,2026-12-31,new,52,2
      2026,Brook End,2027-W01,2027-01-14,late,53,4
      2026,Brook End,2027-W02,2027-01-21,undated,,-1
      2026,Brook End,2027-W02,2027-01-21,revised,53,3
      2026,Brook End,2027-W02,2027-01-21,unplaceable,51,1
      2026,Brook End,2027-W02,2027-01-21,unexplained,,-2
      2027,Ashford,2027-W01,2027-01-14,new,1,5
      2027,Ashford,2027-W02,2027-01-21,revised,1,1
      2027,Ashford,2027-W02,2027-01-21,new,2,7
      2027,Ashford,2027-W03,2027-01-28,new,3,0
      """)
  })
}

test "delays counts across the new year" with scenarios {
  with_tool(() => {
    write_folder("b", new_year)
    expect run_command("delays b") == prints("""
      weeks_late,reports,added,withdrawn,net,percent_known
      0,5,23,0,23,69.7
      1,1,7,0,7,90.9
      2,0,3,0,3,100.0
      unknown,0,47,3,44,
      """)
  })
}

test "a reprinted revision is applied once, and only totals lists it again" with scenarios {
  with_tool(() => {
    heading = "Revised totals for 2025"
    write_folder("b", [
      printed("2025-W50", "2025-12-18", "Ashford  500\nBrook End  20\nCarrow  30"),
      printed("2025-W51", "2025-12-25", "Ashford  510\nBrook End  22\nCarrow  35"),
      printed("2025-W52", "2026-01-01", "Ashford  520\nBrook End  26\nCarrow  36"),
      printed(
        "2026-W01",
        "2026-01-08",
        "Ashford  1\n{heading}\nAshford  523  a\nBrook End  29  a\nCarrow  36  b,c",
        "a  R W52 +3\nb  R W51 -1\nc  R W52 +1",
      ),
      printed(
        "2026-W02",
        "2026-01-15",
        "Ashford  3\n{heading}\nCarrow  36  a,b\nBrook End  32  c\nAshford  523  c",
        "a  R W51 -1\nb  R W52 +1\nc  R W52 +3",
      ),
      printed("2026-W03", "2026-01-22", "Ashford  6"),
      printed(
        "2026-W04",
        "2026-01-29",
        "Ashford  10\n{heading}\nAshford  523  a\nBrook End  32  a",
        "a  R W52 +3",
      ),
    ])

    expect run_command("changes b") == prints("""
      year,district,bulletin,published,kind,week,cases
      2025,Ashford,2025-W50,2025-12-18,unexplained,,500
      2025,Ashford,2025-W51,2025-12-25,new,51,10
      2025,Ashford,2025-W52,2026-01-01,new,52,10
      2025,Ashford,2026-W01,2026-01-08,revised,52,3
      2025,Brook End,2025-W50,2025-12-18,unexplained,,20
      2025,Brook End,2025-W51,2025-12-25,new,51,2
      2025,Brook End,2025-W52,2026-01-01,new,52,4
      2025,Brook End,2026-W01,2026-01-08,revised,52,3
      2025,Brook End,2026-W02,2026-01-15,revised,52,3
      2025,Carrow,2025-W50,2025-12-18,unexplained,,30
      2025,Carrow,2025-W51,2025-12-25,new,51,5
      2025,Carrow,2025-W52,2026-01-01,new,52,1
      2025,Carrow,2026-W01,2026-01-08,revised,51,-1
      2025,Carrow,2026-W01,2026-01-08,revised,52,1
      2025,Carrow,2026-W02,2026-01-15,revised,51,-1
      2025,Carrow,2026-W02,2026-01-15,revised,52,1
      2026,Ashford,2026-W01,2026-01-08,new,1,1
      2026,Ashford,2026-W02,2026-01-15,new,2,2
      2026,Ashford,2026-W03,2026-01-22,new,3,3
      2026,Ashford,2026-W04,2026-01-29,new,4,4
      """)
    expect run_command("totals b").stdout.count("Ashford,last_year,523\n") == 3
  })
}

test "a revision gives rows to a year whose bulletins are all missing" with scenarios {
  with_tool(() => {
    rows = "Ashford  9  a\nCarrow  ..\nRevised totals for 2025\nCarrow  20  b,a"
    write_folder("b", [
      printed("2026-W01", "2026-01-08", "Ashford  2\nCarrow  .."),
      printed("2026-W02", "2026-01-15", rows, "a  R W01 +3\nb  L W52 6"),
    ])

    expect run_command("snapshot b") == prints("""
      year,district,week,status,cases
      {no_bulletin_rows(2025, "Carrow", 51)}
      2025,Carrow,52,reported,6
      2025,Carrow,,unassigned,14
      2026,Ashford,1,reported,5
      2026,Ashford,2,reported,4
      2026,Ashford,,unassigned,0
      2026,Carrow,1,no_report,
      2026,Carrow,2,no_report,
      """)
  })
}

test "the first and last years that there are can be read" with scenarios {
  with_tool(() => {
    write_folder("b", [
      printed("0000-W01", "0000-02-01", "A  1"),
      printed("0001-W01", "0001-02-01", "Revised totals for 0000\nA  3"),
      printed("9999-W01", "9999-02-01", "A  4\nRevised totals for 9998\nA  5"),
    ])

    expect run_command("changes b") == prints("""
      year,district,bulletin,published,kind,week,cases
      0,A,0000-W01,0000-02-01,new,1,1
      0,A,0001-W01,0001-02-01,unexplained,,2
      9998,A,9999-W01,9999-02-01,unexplained,,5
      9999,A,9999-W01,9999-02-01,new,1,4
      """)
  })
}

test "a revision of a week that last year didn't have is refused" with scenarios {
  with_tool(() => {
    rows = "Ashford  2\nRevised totals for 2025\nAshford  40  a"
    write_file("b/2026-W01.txt", printed("2026-W01", "2026-01-08", rows, "a  R W53 +1"))
    expect run_command("snapshot b")
      == refuses(1, "2026-W01.txt: line 10: last year had no week 53")
  })
}

test "a heading with an extra space is refused, and isn't read as a district" with scenarios {
  with_tool(() => {
    rows = "Ashford  4\nRevised totals for  2025\nBrook End  49"
    write_file("b/january.txt", printed("2026-W01", "2026-01-08", rows))
    expect run_command("snapshot b")
      == refuses(1, "january.txt: line 7: a district's name can't begin with Revised totals")
  })
}

test "a footnote that no row uses is blamed for its week only if there's one table" with scenarios {
  with_tool(() => {
    text = printed("2026-W02", "2026-01-15", "Ashford  5", "a  R W09 +1")
    write_folder("b", [text])
    expect run_command("snapshot b") == refuses(1, "1.txt: line 8: week 9 isn't an earlier week")

    write_folder("b", [
      text.replace("Footnotes", "Revised totals for 2025\nAshford  40\nFootnotes"),
    ])
    expect run_command("snapshot b") == refuses(1, "1.txt: line 10: no row is marked a")
  })
}

test "a revised row that the old reader can't read is refused" with scenarios {
  with_tool(() => {
    rows = "Ashford  5\nRevised totals for 2025\nAshford  40  *"
    write_folder("b", [printed("2026-W01", "2026-01-08", rows, "*  U +1")])
    expect run_command("totals b")
      == refuses(1, "1.txt: the old reader refuses it: can't read the row 'Ashford  40  *'")
  })
}
