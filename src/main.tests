// These tests run the real main, and the real Python, on a simulated machine.
import server/scenarios { CommandResult, run_command, write_file }
import ./samples { printed }

const first = printed("2026-W01", "2026-01-08", "Ashford  3\nBrook End  ..")

const second = printed(
  "2026-W02",
  "2026-01-15",
  "Ashford  9  a,b\nBrook End  0  c",
  "a  R W01 +2\nb  U -1\nc  N W01",
)

fn with_tool(scene: fn()) {
  files: List<(Str, [u8])> = [("in/1.txt", first), ("in/2.txt", second), ("in/notes.md", "Hello")]
  scenarios.run(main, autostart: false, files: files, scene)
}

fn prints(lines: Str) -> CommandResult { CommandResult { stdout: "{lines}\n" } }

fn refuses(exit_code: u8, message: Str) -> CommandResult {
  CommandResult { exit_code, stderr: "bulletins: {message}\n" }
}

test "totals lists every printed total" with scenarios {
  with_tool(() => {
    expect run_command("totals in") == prints("""
      bulletin,published,district,status,total
      2026-W01,2026-01-08,Ashford,reported,3
      2026-W01,2026-01-08,Brook End,no_report,
      2026-W02,2026-01-15,Ashford,reported,9
      2026-W02,2026-01-15,Brook End,reported,0
      """)
  })
}

test "bad input is named, and no table is printed" with scenarios {
  with_tool(() => {
    expect run_command("totals gone") == refuses(2, `"gone": no such file or folder`)
    expect run_command("totals in --as-of 2026-02-30").exit_code == 2
    expect run_command("totals in --as-of 2026-01-07")
      == refuses(1, "the folder has no bulletins published by 2026-01-07")

    write_file("in/2.txt", second.replace("a,b", "a"))
    expect run_command("totals in") == refuses(1, "2.txt: line 10: no row is marked b")
  })
}
