import ../calls { Call }
import ../land { Place }
import ../report { count_alike, made_up_report }
import ../sample
import ../testing/counties { small_county }
import ../testing/desk { Desk, changed_since_trial }
import ../testing/key
import ../testing/shown { has_words }

// The words that follow a label at the start of a line.
fn row_of(shown: Str, label: Str) -> List<Text> {
  line = shown.lines().first_where(each => each.starts_with(label)) else panic("no row for {label}")
  line.trim_prefix(label).words().map(word => "{word}")
}

// The reports in the list, which is to the right of the breakdown.
fn listed(shown: Str) -> List<Text> { shown.lines()[9..17].map(line => "{line[36..44].trim()}") }

fn trials_from(first: Int, last: Int) -> List<Text> {
  List.filled_by(last - first + 1, at => "trial {first + at}")
}

fn map_rows(shown: Str) -> Text { shown.lines()[1..1 + land.rows].join("\n") }

test "the yearly report shows each cause with its own count and times" {
  var desk = Desk()
  desk.state.county = small_county()
  shown = desk.press(key.end_year)
  year = desk.state.county.years[0]
  expect desk.state.county.now == clock.year
    and shown.contains("Report on year 1: {year.calls} calls")
  expect row_of(shown, "On time")[0] == "{year.answered.on_time}"
  expect row_of(shown, "Slow from overlap")[0] == "{year.at(Place(1, 0)).overlap}"
  expect row_of(shown, "Slow from distance")[0] == "{year.at(Place(10, 0)).total()}"
  expect row_of(shown, "Slow from distance")[3..5] == ["1:00", "30:00"]
  expect row_of(shown, "Still waiting")[0] == "{desk.state.county.waiting.count()}"
  expect desk.press(key.next_report.repeat(2)).contains("Report on year 2 so far: 0 calls")
}

test "every figure of a report is in its own row and column" {
  var desk = Desk()
  desk.add_trials([Report(), made_up_report()])
  shown = desk.press(key.open_trial(2))
  row = each(
    "Report on trial 2, which replayed year 1 under your plan: 200 calls",
    "Calls Share Wait Turnout Drive",
    "Within 10 minutes 60 30.0% 0:10 1:30 2:30",
    "Slow from overlap 101 50.5% 11 h 1:00 2:10 {"■".repeat(16)}",
    "Slow from distance 30 15.0% 0:05 4:00 11:40 {"■".repeat(5)}",
    "Still waiting 9 4.5%",
    "Answered Overlap Distance Target On time Overlap Distance Waiting",
    "medical 131 101 0",
    "crash 60 0 30",
    "wildfire 0 0 0",
    "by day 131 101 0",
    "by night 60 0 30",
    "year 1 - 0 0 0",
    "trial 1 10 - 0 0 0",
    "trial 2 10 30.0% 101 30 9",
  )
  expect has_words(shown, row)
}

test "the advice for distance has adding an engine, and the report still fits" {
  var desk = Desk()
  lines = desk.press(key.open_report).lines()
  expect lines[21].trim().ends_with("or adding an engine of the right kind.")
  expect lines[22].contains("w save") and lines[23].contains("Esc back")
}

test "v opens the last whole year's report" {
  var desk = Desk()
  desk.state.county = small_county()
  expect desk.press(key.end_year.repeat(2)).contains("Report on year 2:")
  expect desk.press(key.leave + key.open_report).contains("Report on year 2:")
}

test "trials replay the same calls, and leave the running county alone" {
  var desk = Desk()
  desk.state.county = small_county()
  expect desk.press(key.end_year + key.run_trial).contains("Report on trial 1")
  desk.press(key.leave + key.panel_of('A') + key.add_ladder + key.add_brush + key.leave)
  before = desk.state.county.years
  expect desk.press(key.run_trial).contains("Report on trial 2")

  [unchanged, improved] =
    desk.state.trials.map(trial => trial.report) else panic("there were two trials")
  expect unchanged.calls == before[0].calls and improved.calls == before[0].calls
  expect unchanged.still_waiting > 0 and improved.still_waiting == 0
  expect desk.state.county.now == clock.year and desk.state.county.years == before
}

// The list of reports.

test "each trial's report names its own target, and so does the list" {
  var desk = Desk()
  for target in [4, 20] {
    desk.state.county.set_target(target)
    desk.add_trials([made_up_report()])
  }

  desk.state.county.set_target(12)
  for (keys, first_row) in [
    (key.open_report, "On time  "),
    (key.next_report, "Within 4 minutes"),
    (key.next_report, "Within 20 minutes"),
  ] {
    shown = desk.press(keys)
    expect shown.lines()[3].starts_with(first_row) and not shown.contains("…")
    expect has_words(shown, "trial 1 4 30.0% 101 30")
      and has_words(shown, "trial 2 20 30.0% 101 30")
  }
}

test "the list follows the open report, and stops at either end" {
  set_time_limit(120s)
  var desk = Desk()
  desk.state = App(sample.blank(1))
  on_the_map = desk.press(key.pause)
  cursor = desk.state.cursor
  expect desk.press(key.next_station) == on_the_map and desk.state.cursor == cursor

  last = desk.press(key.run_trial.repeat(12))
  expect last.contains("Report on trial 12,") and listed(last) == trials_from(5, 12)
  expect desk.press(key.right) == last
  eighth = desk.press(key.left.repeat(4))
  expect eighth.contains("Report on trial 8,") and listed(eighth) == trials_from(2, 9)
  first = desk.press(key.left.repeat(10))
  expect first.contains("Report on year 1") and listed(first)[0] == "year 1"
  expect listed(first)[1..] == trials_from(1, 7)
  expect desk.press(key.open_report) == on_the_map
}

test "the list of reports fits with hundreds of trials" {
  var desk = Desk()
  desk.add_trials(List.filled(200, made_up_report()))
  desk.state.open_report(:trial(199))
  shown = desk.press("")
  expect has_words(shown, "trial 200 10 30.0% 101 30") and not shown.contains("…")
}

// No county has more than about 56,000 calls in a year.
test "the list of reports fits with the largest figures, and with over a thousand trials" {
  set_time_limit(120s)
  call = Call { kind: :house_fire, place: Place(0, 0), made: 0, work: 0 }
  var all_on_time = Report(), all_slow = Report()
  count_alike(edit all_on_time, 60_000, call, (0, 60, 60))
  count_alike(edit all_slow, 20_000, call, (600, 60, 60))
  count_alike(edit all_slow, 21_000, call, (0, 60, 600))
  for _ in 0..22_000 { all_slow.count_call() }

  var desk = Desk()
  last = each(2, 100, 1200)
  desk.add_trials(List.filled(last - 2, Report()) + [all_on_time, all_slow])
  desk.state.open_report(:trial(last - each(1, 2)))
  shown = desk.press("")
  expect has_words(shown, "trial {last - 1} 10 100.0% 0 0 0") and not shown.contains("…")
  expect has_words(shown, "trial {last} 10 0.0% 20,000 21,000 22,000")
}

// The maps of slow calls.

test "a report's slow calls can be found on the map" {
  var desk = Desk()
  desk.state.county = small_county()
  top_row = desk.press(key.end_year + key.distance_map).lines()[1]
  count = desk.state.county.years[0].answered.distance
  expect top_row.starts_with("A··■" + "·".repeat(16) + "{count}".pad_start(2))
  expect desk.press(key.overlap_map).contains("Slow from overlap in year 1")
  expect desk.press(key.escape).contains("Report on year 1")
}

test "a report's map shows one cause at a time, and never cuts a count short" {
  var desk = Desk()
  desk.state.county = sample.blank(1)
  desk.add_trials([made_up_report()])
  expect desk.press(key.open_trial(1) + key.overlap_map).lines()[1].starts_with("····++······")
  expect desk.press(key.distance_map).lines()[1].starts_with("········30··")
  desk.resize((140, 44))
  expect desk.press(key.overlap_map).lines()[1].starts_with("········ 101····")
}

test "a trial's maps show its own plan, and a year's show today's" {
  set_time_limit(120s)
  open_map = each(key.overlap_map, key.distance_map)
  var untouched = Desk(), desk = changed_since_trial()
  desk.press(key.down + key.mark_calls + key.downtown + key.lower_pen + key.escape)
  todays = desk.press(key.open_report + open_map)
  expect todays.lines()[1].starts_with("A♣─♣─") and todays.lines()[2].starts_with("·♣·♣E")
  expect todays.lines()[3].starts_with("·♣···■") and todays.contains("stations are today's.")

  trials = desk.press(key.escape + key.next_report + open_map)
  expect trials.lines()[1]
    .starts_with(if open_map == key.overlap_map { "·♣·♣··" } else { " 5 2··" })
  expect not map_rows(trials).contains("E")
  expect map_rows(trials) == map_rows(untouched.press(key.run_trial + open_map))
  expect trials.contains("stations are the trial's.")
}
