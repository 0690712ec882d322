// What each key does. A terminal sends an arrow as Esc, [ or O, and a capital, so those do nothing.
import extra/term_ui as ui
import extra/tui { Key }
import ../app { App, Entry, Pen, ReportId }
import ../fleet
import ../land { Direction }

table arrow(direction: Direction) -> Key {
  :north => :up
  :east  => :right
  :south => :down
  :west  => :left
}

fn is_typed(char: Char) -> Bool { ui.is_pressed(:char(char)) }
fn is_digit_typed(digit: Int) -> Bool { is_typed(Char("0123456789"[digit])) }

pub fn handle(edit state: App) {
  // No key makes time pass while a station is being carried.
  claim if (old state).mode is :carrying(_, _) { state.county.now == (old state).county.now }

  // Nor does one get a call answered, unless that was due already, which no tick or change leaves.
  claim if (old state).mode is :carrying(_, _) and (old state).county.nobody_waits_needlessly() {
    state.county.nobody_waits_needlessly() and state.county.has_responses_of((old state).county)
  }

  claim before App.save(_) { is_typed('w') returned true }
  claim before App.change_target(_, _) { (old state).mode is :watching }

  match state.mode {
    :watching => map_keys(edit state)
    :help => if is_typed('?') or ui.is_pressed(:enter) { state.back_out() }
    :quitting => if is_typed('q') { ui.quit() }
    :drawing(pen) => drawing_keys(edit state, pen)
    :carrying(letter, _) => carrying_keys(edit state, letter)
    :adjusting(letter, selected) => settings_keys(edit state, letter, selected)
    :report(id) => report_keys(edit state, id)
    :slow_call_map(id, _) => {
      slow_call_map_keys(edit state, id)
      if ui.is_pressed(:escape) or ui.is_pressed(:enter) { state.open_report(id) }
    }
    :trial_plan(trial) => trial_plan_keys(edit state, trial)
    :go_back_question(trial, page) => {
      if is_typed('b') { state.go_back(trial) }
      if ui.is_pressed(:escape) { state.cancel_going_back(trial, page) }
    }
  }

  if is_typed(' ') { state.is_paused = not state.is_paused }
  if is_typed('+') or is_typed('=') { state.change_speed(1) }
  if is_typed('-') { state.change_speed(-1) }
  if is_typed('f') { state.show_next_kind() }
  if ui.is_pressed(:escape) { state.back_out() }
  if is_typed('?') { state.open_help() }
  if is_typed('q') { state.ask_to_quit() }
}

// This takes the keys that term_ui would handle by itself too, such as Ctrl-Z.
pub fn ignore_all_but_ctrl_c() {
  ui.intercept_keys(event => event is not :key(:char('c'), :ctrl))
}

fn cursor_keys(edit state: App) {
  for direction in Direction.all {
    if ui.is_pressed(arrow(direction)) { state.move_cursor(direction) }
  }
}

fn palette_keys(edit state: App) {
  if is_typed('r') { state.start_drawing(:roads) }
  if is_typed('c') { state.start_drawing(:calls) }
}

fn map_keys(edit state: App) {
  cursor_keys(edit state)
  palette_keys(edit state)
  if ui.is_pressed(:tab) { state.go_to_next_station() }
  if is_typed('s') { state.build_station() }
  if is_typed('m') { state.pick_up_station() }
  if is_typed('x') { state.close_station() }
  if is_typed('<') { state.change_target(-1) }
  if is_typed('>') { state.change_target(1) }
  if is_typed('v') { state.open_yearly_report() }
  if is_typed('t') { state.run_trial() }
  if is_typed('y') { state.finish_year() }
  if is_typed('w') { state.save() }
  if ui.is_pressed(:enter) { state.open_settings() }
  transfer_keys(edit state)
}

fn transfer_keys(edit state: App) {
  for number in fleet.engine_numbers {
    if is_digit_typed(number) { state.transfer_engine(number) }
  }
}

fn carrying_keys(edit state: App, letter: Char) {
  cursor_keys(edit state)
  if ui.is_pressed(:enter) { state.put_down_station(letter) }
}

fn drawing_keys(edit state: App, pen: Pen) {
  cursor_keys(edit state)
  palette_keys(edit state)
  if ui.is_pressed(:enter) { state.use_pen(Pen { ..pen, is_down: not pen.is_down }) }
  for at, paint in pen.palette.paints() {
    if is_digit_typed(at + 1) { state.use_pen(Pen { ..pen, paint }) }
  }
}

fn settings_keys(edit state: App, letter: Char, selected: Entry) {
  if ui.is_pressed(:up) { state.select_entry(letter, selected, -1) }
  if ui.is_pressed(:down) { state.select_entry(letter, selected, 1) }
  match selected {
    :setting(setting) => {
      if ui.is_pressed(:left) { state.adjust(letter, setting, -1) }
      if ui.is_pressed(:right) { state.adjust(letter, setting, 1) }
    }
    :engine(number) => if is_typed('x') { state.retire_engine(letter, number) }
  }

  if is_typed('p') { state.add_engine(letter, :pumper) }
  if is_typed('l') { state.add_engine(letter, :ladder) }
  if is_typed('b') { state.add_engine(letter, :brush) }
  transfer_keys(edit state)
  if ui.is_pressed(:enter) { state.back_out() }
  if ui.is_pressed(:tab) {
    state.go_to_next_station()
    state.open_settings()
  }
}

fn report_keys(edit state: App, id: ReportId) {
  if ui.is_pressed(:up) or ui.is_pressed(:left) { state.open_adjacent_report(id, -1) }
  if ui.is_pressed(:down) or ui.is_pressed(:right) { state.open_adjacent_report(id, 1) }
  if is_typed('t') { state.run_trial() }
  if is_typed('y') { state.finish_year() }
  if is_typed('w') { state.save() }
  if is_typed('p') { state.open_trial_plan(id) }
  if is_typed('b') { state.ask_to_go_back(id, :report) }
  if is_typed('v') or ui.is_pressed(:enter) { state.back_out() }
  slow_call_map_keys(edit state, id)
}

fn slow_call_map_keys(edit state: App, id: ReportId) {
  if is_typed('o') { state.open_slow_call_map(id, :overlap) }
  if is_typed('d') { state.open_slow_call_map(id, :distance) }
}

fn trial_plan_keys(edit state: App, trial: Size) {
  if is_typed('b') { state.ask_to_go_back(:trial(trial), :plan) }
  if ui.is_pressed(:escape) or ui.is_pressed(:enter) { state.open_report(:trial(trial)) }
}
