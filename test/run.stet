// Types into the built program, PROGRAM, on a terminal of its own, and checks what it draws.
//
// It draws the busiest county there can be, and runs a year of it with all nine engines. Then it
// saves a trial of that county, and opens it again. Last, it takes the file's folder away, since
// only the built program is held to the limits in package.stet.
import exec
import io
import net
import settings
import tasks
import extra/tui
import ../src/testing/key
import ../src/work { Work }

// Plays the program's output on `screen`, which is a terminal emulator, until that shows `text`.
fn wait_for(terminal: net.Conn, edit screen: tui.Pane, text: Str) {
  while not screen.frame(0).text().contains(text) {
    output = tasks.limit_waits(60s, () => terminal.next()) catch _ { none }
    _ = screen.push(output else panic("it didn't show {text}, but {screen.frame(0).text()}"))
  }
}

// Starts the program with the file plans/mine, plays with it, and quits it.
fn with_program<E>(play: fn(net.Conn, edit tui.Pane) fails E) {
  program = settings.text("PROGRAM") else panic("PROGRAM isn't set")
  options = exec.Start {
    input: :terminal,
    output: :terminal,
    rows: 24,
    columns: 80,
    input_permit: exec.any_input(),
  }

  :started(child) = exec.start("{program} --file plans/mine", options) else panic("it didn't start")
  terminal = Exec.stream(child, :input) else panic("it has no terminal")
  var screen = tui.Pane.new(80, 24, 0)
  play(terminal, edit screen)
  terminal.add(key.quit.repeat(2))

  // Read to the end, since it can't end while the terminal's buffer is full.
  while tasks.limit_waits(10s, () => terminal.next()) is not none {}
  if not exec.wait_for_end(child) is :exited(0) { panic("it didn't end cleanly") }
}

fn run_and_save_the_busiest_county(terminal: net.Conn, edit screen: tui.Pane) {
  wait_for(terminal, edit screen, "1 pumper A")

  // Pause, build a station with four more engines, and go to the top left corner.
  add_engines = key.add_pumper + key.add_ladder + key.add_brush.repeat(2)
  terminal.add(key.pause + key.build_station + add_engines + key.leave)
  terminal.add(key.up.repeat(9) + key.left.repeat(13))
  wait_for(terminal, edit screen, "9 brush  E ready")

  // Mark every square as downtown, raise the target to 14, and end the year.
  two_rows = key.right.repeat(25) + key.down + key.left.repeat(25) + key.down
  terminal.add(key.mark_calls + key.downtown + key.lower_pen + two_rows.repeat(9))
  terminal.add(key.help.repeat(2) + key.raise_target.repeat(4) + key.end_year)

  // The last digits depend on how long the clock ran before the pause.
  wait_for(terminal, edit screen, "Report on year 1: 55,")
  terminal.add(key.run_trial + key.save)
  wait_for(terminal, edit screen, "Saved the plan and 1 trial in plans/mine")
}

// Copies of the one trial stand in for twenty, which would take minutes to run.
fn open_twenty_trials() {
  saved = Work.decode(io.read("plans/mine"))
  io.save("plans/mine", Work { ..saved, trials: List.filled(20, saved.trials[0]) }.encode())

  started = Clock.monotonic()
  with_program((terminal, edit screen) => {
    wait_for(terminal, edit screen, "9 brush  E")
    took = Clock.monotonic() - started
    if took > 1s { panic("twenty trials took {took} to open") }

    terminal.add(key.open_trial(20))
    wait_for(
      terminal,
      edit screen,
      "Report on trial 20, which replayed year 1 under your plan: 55,",
    )
    wait_for(terminal, edit screen, "Within 14 minutes")
    terminal.add(key.go_back)
    wait_for(terminal, edit screen, "You're back at the plan of trial 20.")

    io.save("plans/mine", saved.encode())
    terminal.add(key.save)
    wait_for(terminal, edit screen, "plans/mine has changed")
    wait_for(terminal, edit screen, "Saved the plan and 20 trials in ./county-1.plan")
    if Work.decode(io.read("plans/mine")) != saved { panic("the changed file was replaced") }
  })
}

fn save_without_the_folder() {
  with_program((terminal, edit screen) => {
    wait_for(terminal, edit screen, "9 brush  E")
    io.remove_tree("plans")
    terminal.add(key.save)
    wait_for(terminal, edit screen, "Can't save plans/mine: no such file or folder")
    wait_for(terminal, edit screen, "Saved the plan and 1 trial in ./county-2.plan")
  })
}

fn start_without_the_folder() {
  program = settings.text("PROGRAM") else panic("PROGRAM isn't set")
  refused = exec.run("{program} --file plans/mine")
  if refused.status is not :exited(1) or not refused.error.contains("can't save \"plans/mine\"") {
    panic("it wasn't refused for its missing folder")
  }
}

fn main() {
  io.make_folders("plans")
  with_program(run_and_save_the_busiest_county)
  open_twenty_trials()
  save_without_the_folder()
  start_without_the_folder()
}
