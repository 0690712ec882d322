// Saving the plan and the trials, and opening them again.
part of app

pub data Unopened { file: Path, flaw: Flaw }

fn App.work(self) -> Work {
  Work { seed: @county.seed, plan: @county.plan(), trials: @trials }
}

pub fn App.has_unsaved_work(self) -> Bool { @work() != @saved.value }

// Starts at the beginning of year 1, with every engine at home.
pub fn App.from_file(file: Path) -> App {
  opened = read_work(file) catch Flaw(flaw) { fail Unopened { file, flaw } }
  county = County(opened.plan.map, opened.plan.fleet, opened.seed, opened.plan.target)
  App { ..App(county, opened.trials), file }
}

// A pipe, a device or a huge file of another kind is refused without reading it to its end.
fn read_work(file: Path) -> Work {
  source = io.open(file)
  kind = source.stat().kind
  if kind is not :file {
    fail source.error(if kind is :folder { :is_folder } else { :not_file })
  }

  if source.read_exact(0, work.heading.size) != work.heading.bytes { fail Flaw.other_kind }
  Work.decode(source.read_all())
}

pub fn App.save(edit self) {
  // The work only counts as saved once it has been written.
  claim identical(@saved, old @saved) or io.save returned _ or io.save_new returned _
  claim identical(@county, old @county) and identical(@trials, old @trials)

  current = @work()
  file = write(@file, current.encode()) catch e {
    @notice = "Can't save {e.unquoted()}"
    return
  }

  (@file, @saved) = (file, Frozen.of(current))
  @notice = "Saved the plan and {@trials.size.with_noun("trial", "trials")} in {file.display()}"
}

// Writes to the file, or if there's none yet, under the first unused name. Returns where it wrote.
fn write(file: Path?, contents: [u8]) -> Path {
  if file is some(known) {
    io.save(known, contents)
    return known
  }

  var number = 1
  loop {
    unused: Path = "county-{number}.plan"
    io.save_new(unused, contents) catch io.Error { reason: :exists, .. } {
      number += 1
      continue
    }

    return unused
  }
}
