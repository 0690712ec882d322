// These tests run the real main on a fake terminal. Time is simulated, so waiting takes no time.
import sockets { FakeSignals }
import system { FakeEnv, FakeLog, FakeStdin, FakeStdout }
import unix { FakeTerminal }
import extra/tui
import ./calls { calls_by }
import ./clock
import ./land { Land, Place }
import ./testing/key

with Env = FakeEnv.new(),
  Log = FakeLog.new(),
  Signals = FakeSignals.new(),
  Stdin = FakeStdin { input: [], stays_open: true },
  Stdout, Console = FakeStdout.new(),
  Terminal = FakeTerminal.new()

test "q twice quits, and the terminal is put back" {
  // If the q were lost, the program would rightly keep running.
  run_as_written()
  Stdin.after(2s, key.quit.repeat(2))
  expect main() == 0 and Terminal.mode is :normal
  expect Stdout.out.contains("⌂")
}

test "Ctrl-C isn't a success" {
  run_as_written()
  Stdin.after(1s, key.ctrl_c)
  expect main() == 130
}

test "only Ctrl-C quits while the terminal is too small" {
  run_as_written()
  Terminal.after(1s, 80, 23)
  Signals.after(1s, :winch)
  Stdin.after(2s, key.quit.repeat(2))
  Stdin.after(3s, key.ctrl_c)
  expect main() == 130 and Terminal.mode is :normal
}

// That's the order in which they come if the program was busy, as it is after y or t.
test "a key is ignored even if it arrives before the news that the terminal has shrunk" {
  run_as_written()

  // With the clock paused, nothing is drawn between the resize and the q that would quit.
  Stdin.after(0s, key.pause + key.quit)
  Terminal.after(1s, 79, 24)
  Stdin.after(2s, key.quit)
  Signals.after(3s, :winch)
  Stdin.after(4s, key.ctrl_c)
  expect main() == 130
}

test "Ctrl-Z suspends the program, unless the terminal is too small" {
  run_as_written()
  (columns, times_taken_over) = each((80, 2), (79, 1))
  Terminal.columns = columns
  Stdin.after(1s, key.ctrl_z)
  Stdin.after(2s, key.ctrl_c)
  expect main() == 130
  expect Stdout.out.utf8_lossy().count("\x1b[?1049h") == times_taken_over
}

test "the terminal is put back after SIGTERM" {
  run_as_written()  // If the signal were lost, the program would rightly keep running.
  Signals.after(1s, :term)
  _ = main()
  expect Terminal.mode is :normal and Signals.exit_signal == :term
}

test "it says so if there's no terminal" {
  Terminal.attached = false
  expect main() == 1 and Log.lines.any(line => line.contains("can't use the terminal"))
}

test "--blank starts with no engines" {
  run_as_written()
  Env.arguments = ["--blank", "--seed", "7"]
  Stdin.after(1s, key.quit.repeat(2))
  expect main() == 0 and not Stdout.out.contains("pumper")

  // Spaces are sent as moves of the cursor, so this looks for one word of "no suitable engine".
  expect Stdout.out.contains("suitable")
}

// Whether the text was ever on the screen.
fn has_shown(text: Str) -> Bool {
  var screen = tui.Pane.new(80, 24, 0)
  for piece in Stdout.out.chunks(32) {
    _ = screen.push(piece)
    if screen.frame(0).text().contains(text) { return true }
  }

  false
}

test "--seed chooses the calls of year 1 and of its trials" {
  run_as_written()
  set_time_limit(120s)
  is_blank = each(true, false)
  Env.arguments = if is_blank { ["--seed", "7", "--blank"] } else { ["--seed", "7"] }
  var map = if is_blank { Land() } else { sample.map() }
  map.square(Place(13, 9)).zone = :downtown
  count = calls_by(clock.year, map, 7).size
  expect count != calls_by(clock.year, map, 1).size

  // This leaves the pen by way of the help.
  mark_downtown = key.mark_calls + key.downtown + key.lower_pen + key.help.repeat(2)
  Stdin.after(0s, key.pause + mark_downtown + key.end_year)
  Stdin.after(1s, key.run_trial)
  Stdin.after(2s, key.quit.repeat(2))
  expect main() == 0
  expect has_shown("Report on year 1: {count.with_commas()} calls")
  expect has_shown("under your plan: {count.with_commas()} calls")
}
