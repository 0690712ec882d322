// Saving the plan and the trials.
part of app

fn App.work(self) -> Work {
  Work { seed: @county.seed, plan: @county.plan(), trials: @trials }
}

pub fn App.has_unsaved_work(self) -> Bool { @work() != @saved.value }

pub fn App.save(edit self) {
  current = @work()
  file = write(@file, current.encode()) catch e {
    @notice = "Can't save {e.unquoted()}"
    return
  }

  (@file, @saved) = (file, Frozen.of(current))
  @notice = "Saved the plan and {@trials.size.with_noun("trial", "trials")} in {file.display()}"
}

// Writes to the file, or if there's none yet, under the first unused name. Returns where it wrote.
fn write(file: Path?, contents: [u8]) -> Path {
  if file is some(known) {
    io.save(known, contents)
    return known
  }

  var number = 1
  loop {
    unused: Path = "county-{number}.plan"
    io.save_new(unused, contents) catch io.Error { reason: :exists, .. } {
      number += 1
      continue
    }

    return unused
  }
}
