// A model of which file each window's save should write, while others change the files.
import io
import system { FakeDisk }
import ../app { App, SaveFile }
import ../land
import ../sample
import ../testing/desk { Desk }
import ../testing/key
import ../work { Work, before_targets }

with Fs, Disk, FileInfo, FileControl = FakeDisk.new()

table FileName | text: Str {
  mine         | "mine"
  first        | "county-1.plan"
  second       | "county-2.plan"
}

// What another program may do to a file.
type Meddling = delete | empty | append | garble | touch | copy_from(FileName)

// What happens before one of two windows saves.
type Prelude = nothing | draw | start(FileName) | meddle(Meddling)

type Saves = List<(Bool, Prelude)> where it.size <= 12

fn meddle(name: Str, how: Meddling) {
  had = copy Fs.files.get(name) else []
  match how {
    :delete => io.remove("./{name}")
    :empty => io.save("./{name}", "")
    :append => io.save("./{name}", concat([had, "my notes"]))
    :garble => io.save("./{name}", had.map(byte => byte ^ 1))
    :touch => io.save("./{name}", had)
    :copy_from(other) => io.save("./{name}", Fs.files.get(other.text) else return)
  }
}

// The program, with the name that it should save under and what it last opened or saved there.
type Window { desk: Desk, name: Text = "", known: List<u8>? = none }

// Starts again with --file, unless that's refused.
fn Window.start(edit self, name: Str) {
  if Fs.files.has(name) {
    @desk.state = App.from_file("./{name}") catch _ { return }
  } else {
    @desk.state = App { ..App(sample.start(1)), file: SaveFile { path: "./{name}" } }
  }

  (@name, @known) = (name, Fs.files.get(name))
}

fn Window.save(edit self) {
  var files = copy Fs.files, number = 1
  while files.has("county-{number}.plan") { number += 1 }
  is_own = not files.has(@name) or files.get(@name) == @known
  name = if is_own { copy @name } else { "county-{number}.plan" }

  shown = @desk.press(key.save)
  expect shown.contains("Saved the plan and 0 trials in ./{name}") and not @desk.warns()
  expect shown.contains("has changed") == not is_own
  files[name] = io.read("./{name}")
  expect Fs.files == files and Work.decode(files[name]).plan == @desk.state.county.plan()
  (@name, @known) = (name, files[name])
}

// Saving it again gives other bytes, since they now include the target.
test "a file that an older version saved doesn't count as changed" {
  io.save("mine", before_targets)
  var window = Window { desk: Desk() }
  window.start("mine")
  expect window.desk.press(key.save).contains("Saved the plan and 1 trial in ./mine")
  expect Fs.files.keys() == ["mine"] and io.read("mine") != before_targets
}

test "whatever happens to the files, a save replaces only what its window opened or saved" (
  saves: Saves,
) {
  set_time_limit(120s)
  var windows = [Window { desk: Desk() }, Window { desk: Desk() }]
  for edit window in windows { window.start("mine") }
  for at, (is_second, prelude) in saves {
    edit window = windows[if is_second { 1 } else { 0 }]
    match prelude {
      :nothing => {}
      :draw => window.desk.state.county.set_ground(land.places[at], :water)
      :start(name) => window.start(name.text)
      :meddle(how) => meddle(window.name, how)
    }

    window.save()
  }
}
