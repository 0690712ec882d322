// What each key does.
import extra/term_ui as ui
import extra/tui { Key }
import ../app { App }
import ../land { Direction }

table arrow(direction: Direction) -> Key {
  :north => :up
  :east  => :right
  :south => :down
  :west  => :left
}

fn is_typed(char: Char) -> Bool { ui.is_pressed(:char(char)) }

pub fn handle(edit state: App) {
  for direction in Direction.all {
    if ui.is_pressed(arrow(direction)) { state.move_cursor(direction) }
  }

  if is_typed('q') { ui.quit() }
}
