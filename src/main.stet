// Who Covers the Town
//
// Runs the county on the terminal until the planner quits.
import cli
import io
import screen_io { ScreenIo }
import terminal
import extra/term_ui as ui
import ./app { App }
import ./county { County }
import ./engine { Engine }
import ./fleet { Fleet }
import ./sample
import ./view/screen as view

// No engine is sent to a call or to standby except by the functions whose claims state the rules.
claim never uses Fleet.dispatch except [County.assign_engines]
claim never uses Engine.answer except [Fleet.dispatch]
claim never uses Engine.head_for except [Fleet.shift]

// Nor does one leave a call, except by the county's own clock.
claim never uses Fleet.catch_up except [County.act]
claim never uses Engine.leave_scene except [Fleet.catch_up]

// That clock only moves by a tick or a skip to the year's end. A trial has a clock of its own.
claim never uses County.advance_to except [App.tick, App.finish_year, County.trial]

// Place fire stations in a running county, and watch the gaps in its coverage.
data Options is cli.Cli {
  seed: Int = 1,  // which calls are invented
  blank: Bool,    // start with open fields, in place of the sample county
}

// How long the program has to finish after a signal such as SIGTERM.
const time_to_stop = 5s

const single_keys = ui.Options { uses_mouse: false, uses_alt: false }

// Takes over the terminal, runs the view until it ends, and then puts the terminal back.
fn run_on_screen(edit app: App) -> ui.Ending {
  (ending, received) = terminal.full_screen(time_to_stop, screen => with ScreenIo = screen.io() {
    ui.run(edit app, single_keys, (edit draft, edit provider) => with ui.View = edit provider {
      // ui.with_size would be out of date for keys that were typed while the program was busy.
      (columns, rows) = screen.size()
      view.show(edit draft, columns, rows)
    })
  })

  // If a signal stopped the program, it exits by that signal once main has returned.
  if received is some(signal) { Signals.exit_with_signal(signal) }
  ending
}

fn main() -> u8 {
  options = cli.read<Options>("covers") catch e { return cli.report(e) }
  county = if options.blank { sample.blank(options.seed) } else { sample.start(options.seed) }
  var app = App(county)
  ending = run_on_screen(edit app) catch e {
    return io.report(1, "covers: can't use the terminal: {e}")
  }

  // Save the user's work however it ended, but act on what they chose only after a quit.
  match ending {
    :quit => 0
    :interrupted => 130  // as a shell reports Ctrl-C
  }
}
