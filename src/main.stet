// Reads a folder of weekly disease bulletins, and prints what was known on a given date.
import cli
import io
import system
import time { Date }
import ./archive { Archive }
import ./tables

// Recovers what was known in any week from a folder of disease bulletins.
type Command =
  | totals(folder: cli.File, Cutoff)  // list the printed totals, checked against the old reader

data Cutoff {
  as_of: Date?,  // use only bulletins that were published by this day, such as 2026-02-19
}

Command is cli.Cli
Cutoff is cli.Cli { as_of as "--as-of DATE" }

// Input that could be read, but can't be used.
type BadInput { message: Text }

fn is_bulletin_name(name: Str) -> Bool {
  name.lower_ascii().ends_with(".txt") and not name.starts_with(".")
}

fn load(folder: Path, as_of: Date?) -> Archive {
  claim if succeeds { result.as_of == as_of }

  var loaded = Archive.new(as_of)
  for name in io.list_names(folder) {
    if not is_bulletin_name(name) { continue }
    contents = io.read("{folder}/{name}")
    loaded.add(contents) catch e { fail BadInput { message: "{name}: {e}" } }
  }

  if loaded.bulletins.is_empty() {
    by_date = if as_of is some(date) { " published by {date}" } else { "" }
    fail BadInput { message: "the folder has no bulletins{by_date}" }
  }

  loaded
}

fn run(command: Command) {
  output = match command {
    :totals(folder, cutoff) => tables.totals(load(folder.path(), cutoff.as_of))
  }

  io.with_stdout(add => add(output))
}

fn main() -> u8 {
  command = cli.read<Command>("bulletins") catch e { return cli.report(e) }
  run(command) catch e {
    return match e {
      BadInput(bad) => io.report(1, "bulletins: {system.unquoted_line(bad.message)}")
      io.Error(reason) => io.report(2, "bulletins: {reason}")
    }
  }

  0
}
