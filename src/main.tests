// Runs the real main, and the real Python, on a simulated machine. The tests here are of which
// files it reads, and the main_*.tests files use these helpers for the rest.
import server/scenarios { CommandResult, run_command, write_file }
import ./samples { printed, reissued }

pub const first = printed("2026-W01", "2026-01-08", "Ashford  3\nBrook End  ..")

pub const second = printed(
  "2026-W02",
  "2026-01-15",
  "Ashford  9  a,b\nBrook End  0  c",
  "a  R W01 +2\nb  U -1\nc  N W01",
)

const third = printed("2026-W03", "2026-01-22", "Ashford  10")

// The machine starts with no files.
pub fn with_tool(scene: fn()) { scenarios.run(main, autostart: false, scene) }

// Names the files 1.txt, 2.txt and so on. A test that cares about a name calls `write_file`.
pub fn write_folder(folder: Str, bulletins: [Text]) {
  for index, text in bulletins { write_file("{folder}/{index + 1}.txt", text) }
}

pub fn prints(lines: Str) -> CommandResult { CommandResult { stdout: "{lines}\n" } }

pub fn refuses(exit_code: u8, message: Str) -> CommandResult {
  CommandResult { exit_code, stderr: "bulletins: {message}\n" }
}

pub fn no_bulletin_rows(year: Int, district: Str, last_week: Int) -> Text {
  List.filled_by(last_week, index => "{year},{district},{index + 1},no_bulletin,").join("\n")
}

test "bad input is named, and no table is printed" with scenarios {
  with_tool(() => {
    write_folder("in", [first, second])
    expect run_command("totals gone") == refuses(2, `"gone": no such file or folder`)
    expect run_command("totals in --as-of 2026-02-30").exit_code == 2
    expect run_command("totals in --as-of 2026-01-07")
      == refuses(1, "the folder has no bulletins published by 2026-01-07")

    write_file("in/2.txt", second.replace("a,b", "a"))
    expect run_command("totals in") == refuses(1, "2.txt: line 10: no row is marked b")
  })
}

test is_bulletin_name {
  "2026-W01.txt" => true
  "2026-W01.TXT" => true
  "a.b.Txt"      => true
  ".draft.txt"   => false
  ".txt"         => false
  "1.txt.bak"    => false
  "1txt"         => false
  ""             => false
}

test "a .txt file is read in any letter case, but not if it's hidden or in a subfolder"
    with scenarios {
  with_tool(() => {
    write_folder("in", [first, second])
    before = run_command("totals in").stdout
    write_file("in/notes.md", "Hello")
    write_file("in/._1.txt", "damaged")
    write_file("in/.3.txt", third)
    write_file("in/old/3.txt", third)
    expect run_command("totals in") == CommandResult { stdout: before }

    write_file("in/3.TXT", third)
    expect run_command("totals in") == prints("{before}2026-W03,2026-01-22,Ashford,reported,10")
  })
}

test "a table uses just the bulletins that are due, and quotes a name that needs it"
    with scenarios {
  with_tool(() => {
    quoted = printed("2026-W01", "2026-01-08", "St \"Ann\", Upper  2\nAshford  ..")
    zero = printed("2026-W02", "2026-01-15", "Ashford  0")
    write_file("b/one.TXT", quoted.replace("\n", "\r\n"))
    write_file("b/two.txt", zero)
    write_file("b/two-copy.txt", reissued("2026-01-22", zero.replace("Ashford  0", "Ashford  9")))
    write_file("b/later.txt", third.replace("END", ""))
    write_file("b/.hidden.txt", "damaged")
    write_file("b/notes.md", "Hello")
    expect run_command("totals b --as-of 2026-01-21") == prints("""
      bulletin,published,district,status,total
      2026-W01,2026-01-08,"St ""Ann"", Upper",reported,2
      2026-W01,2026-01-08,Ashford,no_report,
      2026-W02,2026-01-15,Ashford,reported,0
      """)
  })
}

test "a file that might be an early bulletin stops a snapshot if it can't be read" with scenarios {
  with_tool(() => {
    write_folder("in", [first, second])
    command = "snapshot in --as-of 2026-01-08"
    write_file("in/3.txt", third.replace("01-22", "01-2?"))
    expect run_command(command)
      == refuses(1, "3.txt: line 4: expected Published: and a date such as 2026-02-19")

    write_file("in/3.txt", "")
    expect run_command(command) == refuses(1, "3.txt: line 1: the bulletin doesn't finish with END")
  })
}

test "a repeated week is refused, however far apart its files are" with scenarios {
  with_tool(() => {
    write_folder("in", [first, second])
    write_file("in/3.txt", third)
    write_file("in/4.txt", first)
    expect run_command("snapshot in") == refuses(1, "4.txt: there are two bulletins for 2026-W01")
  })
}

test "a folder with no bulletins is an error" with scenarios {
  with_tool(() => {
    write_file("other/notes.md", "Hello")
    expect run_command("snapshot other") == refuses(1, "the folder has no bulletins")
  })
}
