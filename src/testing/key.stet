// The keys that tests type, named for what the planner does with them. Join them with +.

pub const up = "\x1b[A"
pub const down = "\x1b[B"
pub const right = "\x1b[C"
pub const left = "\x1b[D"
pub const escape = "\x1b"
pub const ctrl_c = "\x03"
pub const ctrl_z = "\x1a"

// On any screen.
pub const pause = " "
pub const resume = " "
pub const faster = "+"
pub const slower = "-"
pub const next_kind = "f"
pub const help = "?"
pub const quit = "q"

// Enter leaves a page or a station's panel.
pub const leave = "\r"

// On the map or a report.
pub const run_trial = "t"
pub const end_year = "y"
pub const save = "w"

// On the map.
pub const next_station = "\t"
pub const build_station = "s"  // This opens its panel too.
pub const close_station = "x"
pub const pick_up = "m"
pub const put_down = "\r"
pub const open_panel = "\r"
pub const lower_target = "<"
pub const raise_target = ">"
pub const open_report = "v"
pub const draw_roads = "r"
pub const mark_calls = "c"

// With the pen.
pub const lower_pen = "\r"
pub const lift_pen = "\r"
pub const highway = "2"
pub const field = "4"
pub const downtown = "2"
pub const erase = "6"

// In a station's panel. The ones that go to a row start from the top, which is the crew's.
pub const to_day_turnout = down
pub const to_night_turnout = down.repeat(2)
pub const to_cover = down.repeat(3)
pub const to_lending = down.repeat(4)
pub const to_first_engine = down.repeat(5)
pub const to_second_engine = down.repeat(6)
pub const increase = right
pub const decrease = left
pub const switch_crew = right
pub const retire = "x"
pub const add_pumper = "p"
pub const add_ladder = "l"
pub const add_brush = "b"

// On a report.
pub const previous_report = up
pub const next_report = down
pub const overlap_map = "o"
pub const distance_map = "d"
pub const see_plan = "p"
pub const go_back = "b"
pub const confirm = "b"

pub const from_a_to_corner = up.repeat(7) + left.repeat(9)
pub const pave_square = draw_roads + lower_pen + escape

pub fn transfer_engine(number: Int) -> Text { "{number}" }

// Goes to one of the sample's stations. With no station under the cursor, Tab acts as it does at D.
pub fn tab_to(letter: Char, from: Char = 'D') -> Text {
  next_station.repeat(1 + (Int(letter) - Int(from) - 1).floor_mod(4))
}

pub fn panel_of(letter: Char, from: Char = 'D') -> Text { tab_to(letter, from) + open_panel }

// This starts on the map, during year 1.
pub fn open_trial(number: Size) -> Text { open_report + next_report.repeat(number) }

// One for each other screen. The question about going back needs a trial whose plan isn't today's.
pub const ways_off_the_map: List<Text> = [
  draw_roads,
  mark_calls,
  tab_to('A') + pick_up,
  panel_of('A'),
  open_report,
  open_report + overlap_map,
  open_trial(1),
  open_trial(1) + see_plan,
  open_trial(1) + go_back,
  help,
  quit,
]
