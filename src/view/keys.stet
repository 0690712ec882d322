// What each key does.
import extra/term_ui as ui
import extra/tui { Key, Run }
import ../app { App }
import ../land { Direction }
import ./theme

table arrow(direction: Direction) -> Key {
  :north => :up
  :east  => :right
  :south => :down
  :west  => :left
}

fn is_typed(char: Char) -> Bool { ui.is_pressed(:char(char)) }

pub fn handle(edit state: App) {
  for direction in Direction.all {
    if ui.is_pressed(arrow(direction)) { state.move_cursor(direction) }
  }

  if is_typed(' ') { state.is_paused = not state.is_paused }
  if is_typed('+') or is_typed('=') { state.change_speed(1) }
  if is_typed('-') { state.change_speed(-1) }
  if is_typed('f') { state.show_next_kind() }
  if is_typed('q') { ui.quit() }
}

// Each hint is a key and what it does, with commas between hints.
fn hint_line(hints: Str) {
  var runs = List<Run>()
  for hint in hints.split(',') {
    (key, some(action)) = hint.trim().cut(' ') else panic("a hint names an action")
    runs.extend([Run { text: key, style: theme.key }, Run { text: " {action}  " }])
  }

  ui.styled_text(runs, wraps: false)
}

pub fn show_hints() { hint_line("Space pause, +/- speed, f call kind, q quit") }
