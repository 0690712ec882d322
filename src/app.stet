// What the planner is doing. This module knows nothing about the screen or the keys.
part adjusting, drawing, going_back, placing, reading, saving

import file_changes { Snapshot }
import io
import ./calls { CallKind }
import ./clock { Seconds }
import ./county { County }
import ./engine { EngineKind }
import ./fleet { BusyEngine, Fleet, Refusal }
import ./land { Direction, Ground, Place, Zone }
import ./plan { Plan }
import ./report { Report }
import ./response { Target, Verdict }
import ./station { Lending, Station }
import ./work { Flaw, Trial, Work }

pub const ticks_per_second = 20

// How much of the county's time passes in each real second.
pub table Speed | seconds: Size | title: Str {
  crawl         | 60            | "1 min/s"
  slow          | 300           | "5 min/s"
  normal        | 900           | "15 min/s"
  fast          | 3600          | "1 hour/s"
  faster        | 21_600        | "6 hours/s"
  fastest       | 172_800       | "2 days/s"
}

pub type Mode =
  | watching
  | drawing(Pen)
  | carrying(station: Char, from: Place)
  | adjusting(station: Char, selected: Entry)
  | report(ReportId)
  | slow_call_map(ReportId, Verdict)
  | trial_plan(trial: Size)
  | go_back_question(trial: Size, asked_on: TrialPage)  // whether to lose today's plan
  | help
  | quitting

// What the planner is being told for a few seconds. view/notices.stet has the words.
pub type Notice =
  | no_station
  | refused(Refusal)
  | fixed_turnout
  | year_over(number: Size)
  | needs_trial
  | would_retire(BusyEngine)
  | went_back(trial: Size, had_other_target: Bool)
  | save(SaveOutcome, trial_count: Size)

pub data App {
  county: County,
  mode: Mode = :watching,
  cursor: Place = Place(land.columns / 2, land.rows / 2),
  speed: Speed = :normal,
  is_paused: Bool = false,
  shown_kind: CallKind = :medical,  // the kind of call whose coverage colors the map
  notice: Notice? = none,
  trials: List<Trial>,
  file: SaveFile? = none,  // where the work is saved, once that's known
  saved: Frozen<Work>,     // as it was last saved, opened or started with
}

pub fn App.new(take county: County, take trials: List<Trial> = []) -> App {
  saved = Frozen.of(Work { seed: county.seed, plan: county.plan(), trials })
  App { county, trials, saved }
}

// The option that's `steps` on from the current one, which stays if there's none that far on.
fn stepped<T: Equal + Copy>(options: [T], current: T, steps: Int) -> T {
  at = options.find(current) else panic("the current value is an option")
  options.get(at + steps) else current
}

pub fn App.move_cursor(edit self, direction: Direction) {
  @cursor = @cursor.neighbor(direction) else return
  if @mode is :drawing(pen) { @use_pen(pen) }
  if @mode is :carrying(letter, _) { @carry_station(letter) }
}

// Every page is opened here. A notice is about the page that it was given on, so it's cleared. The
// pen, a move and a station's panel aren't pages, but tools on the map.
fn App.open(edit self, page: Mode) { (@mode, @notice) = (page, none) }

// Returns to the map. A station that was being moved goes back to where it was.
pub fn App.back_out(edit self) {
  if @mode is :carrying(letter, from) {
    @cursor = from
    @carry_station(letter)
  }

  @open(:watching)
}

// Unlike the other pages, these two can be asked for during a move, so they back out first.
pub fn App.open_help(edit self) {
  @back_out()
  @open(:help)
}

pub fn App.ask_to_quit(edit self) {
  @back_out()
  @open(:quitting)
}

fn Mode.stops_clock(self) -> Bool {
  self is :carrying(_, _)
    | :report(_)
    | :slow_call_map(_, _)
    | :trial_plan(_)
    | :go_back_question(_, _)
    | :help
}

pub fn App.is_running(self) -> Bool { not @is_paused and not @mode.stops_clock() }

pub fn App.tick(edit self) {
  // A station that's being carried is on a site that the planner hasn't chosen.
  proved require @mode is not :carrying(_, _)

  year = @county.years.size
  @county.advance_to(@county.now + @speed.seconds / ticks_per_second)
  if @county.years.size > year { @notice = :year_over(year) }
}

pub fn App.change_speed(edit self, steps: Int) { @speed = stepped(Speed.all, @speed, steps) }

// It stays put at either end of its range.
pub fn App.change_target(edit self, minutes: Int) {
  @county.set_target(Target.of(@county.target + minutes) else return)
}

pub fn App.show_next_kind(edit self) {
  @shown_kind = CallKind.all[(Int(@shown_kind) + 1) % CallKind.all.size]
}
