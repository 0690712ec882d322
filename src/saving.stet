// Saving the plan and the trials, and opening them again.
part of app

pub data Unopened { file: Path, flaw: Flaw }

// A file, with the bytes that this window last opened or saved there. They aren't always the saved
// work's encoding, since an older version may have written them.
pub data SaveFile { path: Path, known: Frozen<List<u8>>? = none }

// Why a save left the window's own file alone.
pub type PassedOver = changed(Path) | unwritable(io.Error)

pub type SaveEnding = written(Path) | failed(io.Error)
pub data SaveOutcome { passed_over: PassedOver? = none, ending: SaveEnding }

// Less the umask, as for any other program's files.
const new_file_mode = 0o666

fn App.work(self) -> Work {
  Work { seed: @county.seed, plan: @county.plan(), trials: @trials }
}

pub fn App.has_unsaved_work(self) -> Bool { @work() != @saved.value }

// Starts at the beginning of year 1, with every engine at home.
pub fn App.from_file(file: Path) -> App {
  (opened, contents) = read_work(file) catch Flaw(flaw) { fail Unopened { file, flaw } }
  county = County(opened.plan.map, opened.plan.fleet, opened.seed, opened.plan.target)
  App { ..App(county, opened.trials), file: SaveFile { path: file, known: Frozen.of(contents) } }
}

// A pipe, a device or a huge file of another kind is refused without reading it to its end.
fn read_work(file: Path) -> (Work, List<u8>) {
  source = io.open(file)
  kind = source.stat().kind
  if kind is not :file {
    fail source.error(if kind is :folder { :is_folder } else { :not_file })
  }

  if source.read_exact(0, work.heading.size) != work.heading.bytes { fail Flaw.other_kind }
  contents = source.read_all()
  (Work.decode(contents), contents)
}

spec fn SaveFile.holds(self, path: Path, contents: [u8]) -> Bool {
  @path == path and @known is some(known) and known.value == contents
}

pub fn App.save(edit self) {
  // The only file that it replaces is its own, and only if that's missing or as it was last seen.
  claim before Snapshot.replace_if_unchanged(expected, replaced, _, _) {
    (old @file) is some(own)
      and replaced == own.path
      and (expected.bytes is none or expected.bytes == own.known?.value)
  }

  // The work only counts as saved once it has been written. Until then the name stays too.
  claim (identical(@saved, old @saved) and identical(@file, old @file))
    or (@file is some(own)
      and (any Snapshot.replace_if_unchanged(_, to, written, _) returned _ {
        own.holds(to, written)
      } or any io.save_new(to, written, _) returned _ { own.holds(to, written) }))

  // It doesn't give up without trying to make a new file.
  claim Snapshot.replace_if_unchanged returned _ or io.save_new called
  claim identical(@county, old @county) and identical(@trials, old @trials)

  current = @work()
  contents = current.encode()
  outcome = write(@file, contents)
  if outcome.ending is :written(path) {
    (@file, @saved) = (SaveFile { path, known: Frozen.of(contents) }, Frozen.of(current))
  }

  @notice = :save(outcome, @trials.size)
}

// Writes to the window's own file if it has one and can, or else under the first unused name.
fn write(file: SaveFile?, contents: [u8]) -> SaveOutcome {
  own = file else return SaveOutcome { ending: write_under_unused_name(contents) }
  own.replace(contents) catch e {
    passed_over: PassedOver = if e.reason is :changed { :changed(own.path) } else { :unwritable(e) }
    return SaveOutcome { passed_over, ending: write_under_unused_name(contents) }
  }

  SaveOutcome { ending: :written(own.path) }
}

fn write_under_unused_name(contents: [u8]) -> SaveEnding {
  var number = 1
  loop {
    unused: Path = "county-{number}.plan"
    io.save_new(unused, contents) catch e {
      if e.reason is not :exists { return :failed(e) }
      number += 1
      continue
    }

    return :written(unused)
  }
}

// Fails with `changed` unless the file is missing, or still holds what's known of it. Windows take
// turns at this, so another can't save between the comparison and the write.
fn SaveFile.replace(self, contents: [u8]) {
  expected = if io.stat(@path) is none { none } else { @known?.value }
  Snapshot { bytes: expected }.replace_if_unchanged(@path, contents, new_file_mode)
}
