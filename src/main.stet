// Reads a folder of weekly disease bulletins, and prints what was known on a given date.
import cli
import csv
import io
import system
import time { Date }
import ./archive { Archive }
import ./old_module { Document, OldModule, Report }
import ./tables

// Recovers what was known in any week from a folder of disease bulletins.
type Command =
  | snapshot(folder: cli.File, Cutoff)  // list each district's weekly counts
  | delays(folder: cli.File, Cutoff)    // show how late the cases were reported
  | changes(folder: cli.File, Cutoff)   // list each change in a total, with its week
  | totals(folder: cli.File, Cutoff)    // list the printed totals, checked against the old reader
  | write(counts: cli.File, Target)     // write bulletins from a CSV file of made-up counts

data Cutoff {
  as_of: Date?,  // use only bulletins that were published by this day, such as 2026-02-19
}

data Target {
  out: cli.File,  // the folder to write them in
  disease: Text,  // the disease that was counted
}

Command is cli.Cli
Target is cli.Cli { out as "--out FOLDER", disease as "--disease NAME" }
Cutoff is cli.Cli { as_of as "--as-of DATE" }

// Input that could be read, but can't be used.
type BadInput { message: Text }

spec fn names_a_bulletin(name: [u8]) -> Bool {
  name is [first, .., '.', 't' | 'T', 'x' | 'X', 't' | 'T'] and first != '.'
}

fn is_bulletin_name(name: Str) -> Bool {
  claim result == names_a_bulletin(name.bytes)

  name.lower_ascii().ends_with(".txt") and not name.starts_with(".")
}

fn file_in(folder: Path, name: Str) -> Path { "{folder}/{name}" }

// A file in the folder, or one that's about to be saved there.
type Source = saved(Text) | unsaved(Document)

fn Source.name(self) -> Str {
  match self {
    :saved(name) => name
    :unsaved(document) => document.name
  }
}

spec fn has_source(loaded: Archive, folder: Path, source: Source) -> Bool {
  match source {
    :saved(name) => not names_a_bulletin(name.bytes) or any io.read(path, _) returned contents {
      path == file_in(folder, name) and loaded.has_taken(contents)
    }
    :unsaved(document) => loaded.has_taken(document.text.bytes)
  }
}

spec fn has_only_what_was_given(loaded: Archive, unsaved: [Document]) -> Bool {
  every held in loaded.bulletins {
    (any io.read(_, _) returned contents { archive.is_read_from(held, contents) })
      or any document in unsaved { archive.is_read_from(held, document.text.bytes) }
  }
}

// Reads the folder as it would be with `unsaved` in it. Those take their places in the order of
// the names, so that a fault is blamed on the same file as it would be once they were saved.
fn load(folder: Path, as_of: Date?, unsaved: [Document] = []) -> Archive {
  claim if succeeds { result.as_of == as_of }

  // Every bulletin in the folder or in `unsaved` is in the archive, unless it's dated too late.
  claim if succeeds {
    any io.list_names(listed) returned all {
      listed == folder and every name in all { has_source(result, folder, :saved(name)) }
    }
  }

  claim if succeeds {
    every document in unsaved { has_source(result, folder, :unsaved(document)) }
  }

  // Nothing else is, and no other file is read.
  claim if succeeds { has_only_what_was_given(result, unsaved) }
  claim before io.read(path, _) {
    any io.list_names(_) returned all {
      any name in all {
        names_a_bulletin(name.bytes) and path == file_in(folder, name)
      }
    }
  }

  var loaded = Archive.new(as_of)
  var sources = io.list_names(folder).map(name => Source.saved(name))
  sources.append(unsaved.map(document => Source.unsaved(document)))
  sources.sort_by(source => source.name())
  for at, source in sources {
    invariant every done in sources[..at] { has_source(loaded, folder, done) }

    contents = match source {
      :saved(name) if is_bulletin_name(name) => io.read(file_in(folder, name))
      :saved(_) => continue
      :unsaved(document) => copy document.text.bytes
    }

    loaded.add(contents) catch e { fail BadInput { message: "{source.name()}: {e}" } }
  }

  if loaded.bulletins.is_empty() {
    by_date = if as_of is some(date) { " published by {date}" } else { "" }
    fail BadInput { message: "the folder has no bulletins{by_date}" }
  }

  loaded
}

fn compose(counts: Str, disease: Str) -> List<Document> {
  options = csv.RecordOptions { allow_missing: ["for_year"] }
  reports = csv.decode<Report>(counts, ',', options) catch e { fail BadInput { message: "{e}" } }
  if reports.is_empty() { fail BadInput { message: "there are no counts" } }
  OldModule.write_bulletins(disease, reports) catch e { fail BadInput { message: e.reason } }
}

// A published bulletin is history, so none is ever replaced. One that's already as it should be is
// left alone, which lets a second run finish an interrupted one. Returns how many files it made.
fn save(documents: [Document], folder: Path) -> Int {
  claim never uses files except [files.read, io.make_folders, io.lock, io.save_new, io.sync]

  // Nothing is saved until the whole folder has been read with all that's to be saved.
  claim load.calls.size <= 1
  claim before io.save_new(path, contents, _) {
    any load(from, as_of, added) returned _ {
      from == folder and as_of is none and any document in added {
        path == file_in(folder, document.name) and contents == document.text.bytes
      }
    }
  }

  claim if succeeds {
    any load(from, as_of, _) returned _ { from == folder and as_of is none }
  }

  claim if fails BadInput(_) { io.save_new never called }

  io.make_folders(folder)
  _lock = io.lock("{folder}/")
  var unsaved = List<Document>()
  for document in documents {
    path = file_in(folder, document.name)
    if not io.exists(path) {
      unsaved.push(document)
    } else if io.read(path) != document.text.bytes {
      fail BadInput { message: "{document.name} is already there, and is different" }
    }
  }

  _ = load(folder, none, unsaved)
  for document in unsaved { io.save_new(file_in(folder, document.name), document.text) }

  // An interrupted run may have left a file whose name hasn't reached the disk.
  io.sync(folder)
  unsaved.size
}

// Whether an archive is of the folder and the date that a command asks for.
spec fn is_asked_for(command: Command, given: Archive) -> Bool {
  command is :snapshot(folder, cutoff)
      | :delays(folder, cutoff)
      | :changes(folder, cutoff)
      | :totals(folder, cutoff)
    and given.as_of == cutoff.as_of
    and any load(from, _, unsaved) returned loaded {
      from == folder.path() and unsaved.is_empty() and identical(loaded, given)
    }
}

fn run(command: Command) {
  claim never uses files except [files.read, save]
  claim before tables.weekly_counts(given) { is_asked_for(command, given) }
  claim before tables.reporting_delays(given) { is_asked_for(command, given) }
  claim before tables.changes(given) { is_asked_for(command, given) }
  claim before tables.totals(given) { is_asked_for(command, given) }

  output = match command {
    :snapshot(folder, cutoff) => tables.weekly_counts(load(folder.path(), cutoff.as_of))
    :delays(folder, cutoff) => tables.reporting_delays(load(folder.path(), cutoff.as_of))
    :changes(folder, cutoff) => tables.changes(load(folder.path(), cutoff.as_of))
    :totals(folder, cutoff) => tables.totals(load(folder.path(), cutoff.as_of))
    :write(counts, target) => {
      documents = compose(io.read_text(counts.path()), target.disease)
      made = save(documents, target.out.path())
      "{made.with_noun("bulletin", "bulletins")} written\n"
    }
  }

  io.with_stdout(add => add(output))
}

fn main() -> u8 {
  command = cli.read<Command>("bulletins") catch e { return cli.report(e) }
  run(command) catch e {
    return match e {
      BadInput(bad) => io.report(1, "bulletins: {system.unquoted_line(bad.message)}")
      io.Error(reason) => io.report(2, "bulletins: {reason}")
    }
  }

  0
}
