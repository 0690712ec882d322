// Who Covers the Town
//
// Runs the county on the terminal until the planner quits.
import cli
import file_changes { Snapshot }
import io
import screen_io { ScreenIo }
import terminal
import unix { FileInfo }
import extra/term_ui as ui
import ./app { App, SaveFile, Unopened }
import ./county { County }
import ./engine { Engine }
import ./fleet { Fleet }
import ./sample
import ./view/screen as view

// No engine is sent to a call or to standby except by the functions whose claims state the rules.
claim never uses Fleet.dispatch except [County.assign_engines]
claim never uses Engine.answer except [Fleet.dispatch]
claim never uses Engine.head_for except [Fleet.shift]

// Nor does one leave a call, except by the county's own clock.
claim never uses Fleet.catch_up except [County.act]
claim never uses Engine.leave_scene except [Fleet.catch_up]

// That clock only moves by a tick or a skip to the year's end. A trial has a clock of its own.
claim never uses County.advance_to except [App.tick, App.finish_year, County.trial]

// A file is only written by a save, which compares and replaces it, or takes a name that's unused.
claim never uses files except [files.read, Snapshot.replace_if_unchanged, io.save_new]
claim never uses files except [files.read, App.save]

// Place fire stations in a running county, and watch the gaps in its coverage.
data Options {
  seed: Int?,       // which calls are invented (default: 1)
  blank: Bool,      // start with open fields, in place of the sample county
  file: cli.File?,  // the county to open if it's there, and where w saves
}

Options is cli.Cli { file as "--file NAME" }

const default_seed = 1

// How long the program has to finish after a signal such as SIGTERM.
const time_to_stop = 5s

const single_keys = ui.Options { uses_mouse: false, uses_alt: false }

// Takes over the terminal, runs the view until it ends, and then puts the terminal back.
fn run_on_screen(edit app: App) -> ui.Ending {
  (ending, received) = terminal.full_screen(time_to_stop, screen => with ScreenIo = screen.io() {
    ui.run(edit app, single_keys, (edit draft, edit provider) => with ui.View = edit provider {
      // ui.with_size would be out of date for keys that were typed while the program was busy.
      (columns, rows) = screen.size()
      view.show(edit draft, columns, rows)
    })
  })

  // If a signal stopped the program, it exits by that signal once main has returned.
  if received is some(signal) { Signals.exit_with_signal(signal) }
  ending
}

data NoFolder { cause: io.Error }

// Refuses a new file whose folder doesn't exist. Any other trouble is left for a save, which can go
// elsewhere.
fn check_folder_of(file: Path) {
  if file.display().ends_with("/") { fail NoFolder { cause: io.error(file, :missing) } }

  // The limits allow the file and not its folder, so io.stat would be denied.
  if FileInfo.open_parent(file, :read) is :failed(reason) and reason is :missing | :not_folder {
    fail NoFolder { cause: io.error(file, reason) }
  }
}

fn starting_app(options: Options) -> App {
  file = options.file?.path()
  if file is some(path) and io.stat(path) is not none {
    if options.seed is not none or options.blank {
      fail cli.invalid("covers", "--seed and --blank start a new county, but {path} exists")
    }

    return App.from_file(path)
  }

  if file is some(path) { check_folder_of(path) }
  seed = options.seed else default_seed
  county = if options.blank { sample.blank(seed) } else { sample.start(seed) }
  App { ..App(county), file: file.map(path => SaveFile { path }) }
}

pub fn main() -> u8 {
  options = cli.read<Options>("covers") catch e { return cli.report(e) }
  var app = starting_app(options) catch e {
    return match e {
      cli.Error(misuse) => cli.report(misuse)
      io.Error(failure) => io.report(1, "covers: can't open {failure}")
      NoFolder(refusal) => io.report(1, "covers: can't save {refusal.cause}")
      Unopened(refusal) => io.report(1, "covers: can't open {refusal.file}: {refusal.flaw.message}")
    }
  }

  ending = run_on_screen(edit app) catch e {
    return io.report(1, "covers: can't use the terminal: {e}")
  }

  match ending {
    :quit => 0
    :interrupted => 130  // as a shell reports Ctrl-C
  }
}
