import ../clock
import ../county { County }
import ../fleet { Fleet }
import ../land { Land, Place }
import ../report { Report }
import ../sample
import ../station { Station }
import ../testing/desk { Desk, busy_desk, changed_since_trial }
import ../testing/key
import ../testing/shown { has_words }

// The letters of the stations that have a star.
fn starred(shown: Str) -> Text {
  shown.lines().filter_map(line => line.strip_prefix("* ")).map(rest => "{rest[..1]}").join("")
}

// Nine stations with long settings. The engines are all in the last, or else one in each.
fn full_county(is_spread: Bool) -> County {
  var built = Fleet()
  for column in 17..26 {
    letter = built.open_station(Station {
      place: Place(column, 17),
      day_turnout: 10 * clock.hour,
      night_turnout: 10 * clock.hour,
      cover_delay: clock.day,
      lending: :keeps_none,
    })

    built.add_engine(:ladder, letter)
  }

  if not is_spread {
    for number in 1..=9 { built.transfer_engine(number, 'I') }
  }

  County(Land(), built, 1)
}

test "p lists a trial's stations, and what differs today" {
  var desk = changed_since_trial()
  expect desk.press(key.open_trial(1)).contains("p see its plan")
  shown = desk.press(key.see_plan)
  expect shown.lines()[1..10].map(line => "{line.trim_end()}") == [
    "Plan of trial 1. A star marks a station that's different today, or gone.",
    "    Col Row  Crew  Day turnout  Night  Ask for cover  Lend engines   Engines",
    "* A  10   8  staffed      1:00   1:00  never          if one stays   pumper 1",
    "                                                                     ladder 2",
    "  B  21   5  volunteers   5:00   4:00  never          if one stays   pumper 3",
    "  C  23  14  volunteers   5:00   4:00  after 10 min   if one stays   pumper 4",
    "  D   6  15  volunteers   5:00   4:00  never          if one stays   brush 5",
    "Only in today's plan: E.",
    "The ground differs from today's on 2 squares, and the marks on 0.",
  ]
  expect shown.count("*") == 1
  expect desk.press(key.escape).contains("Report on trial 1")
}

test "a star marks just the stations that differ" {
  at_b = key.panel_of('B')
  retire_at_b = at_b + key.to_first_engine + key.retire
  slower_volunteers_at_a = key.panel_of('A') + key.switch_crew + key.to_day_turnout + key.increase
  (keys, letters) = each(
    ("", ""),
    (key.tab_to('B') + key.pick_up + key.up + key.put_down, "B"),
    (at_b + key.switch_crew, "B"),
    (at_b + key.to_day_turnout + key.increase, "B"),
    (at_b + key.to_night_turnout + key.increase, "B"),
    (at_b + key.to_cover + key.increase, "B"),
    (at_b + key.to_lending + key.increase, "B"),
    (at_b + key.to_lending + key.increase + key.decrease, ""),
    (at_b + key.add_pumper, "B"),
    (retire_at_b + key.add_ladder, "B"),  // Engine 3 is a ladder now.
    (retire_at_b + key.add_pumper, ""),
    (at_b + key.transfer_engine(2), "AB"),
    (
      key.tab_to('A') + key.transfer_engine(3) + key.tab_to('B', from: 'A') + key.close_station,
      "AB",
    ),
    (slower_volunteers_at_a + key.up + key.switch_crew, "A"),  // It's staffed again.
  )
  var desk = Desk()
  desk.add_trials([Report()])
  shown = desk.press(keys + key.escape + key.open_trial(1) + key.see_plan)
  expect starred(shown) == letters and shown.contains("Only in today's plan: none.")
}

test "what the engines are doing is no difference" {
  var desk = busy_desk(1, 100)
  desk.add_trials([Report()])
  desk.pass(clock.hour)
  expect starred(desk.press(key.open_trial(1) + key.see_plan)) == ""
}

test "the ground and the marks are counted apart" {
  var desk = Desk()
  desk.add_trials([Report()])
  desk.press(key.pave_square + key.mark_calls + key.lower_pen + key.down.repeat(2) + key.escape)
  expect desk.press(key.open_trial(1) + key.see_plan)
    .contains("from today's on 1 square, and the marks on 3.")
}

test "a plan's page gives its target if today's is different" {
  var desk = Desk()
  desk.state.county = each(sample.start(1), sample.blank(1))
  desk.add_trials([Report()])
  desk.state.county = full_county(is_spread: true)
  expect not desk.press(key.open_trial(1) + key.see_plan).contains("target")
  desk.state.county.set_target(14)
  shown = desk.press("").words().list().join(" ")
  expect shown.contains("H, I. The trial's target is 10 min, and today's is 14. The ground")
}

test "nine stations and nine engines fit the smallest screen" {
  var desk = Desk()
  desk.state.county = full_county(each(true, false))
  desk.state.county.set_target(each(10, 20))
  desk.add_trials([Report()])
  desk.state.county = sample.start(1)
  shown = desk.press(key.open_trial(1) + key.see_plan)
  expect starred(shown) == "ABCDEFGHI" and not shown.contains("…")
  expect has_words(shown, "I 26 18 volunteers 600:00 600:00 after 1440 min even the last ladder")
  for number in 1..=9 { expect shown.contains("ladder {number}") }
  expect shown.contains("and the marks on") and shown.contains("Esc back to the report")

  asking = desk.press(key.go_back)
  expect asking.lines()[..22] == shown.lines()[..22] and not asking.contains("…")
  expect asking.contains("Go back to trial 1?") and asking.contains("Esc cancel")
}

test "a plan's stations come in order of letter, whenever they were built" {
  var desk = Desk()
  desk.press(key.tab_to('B') + key.transfer_engine(1) + key.transfer_engine(2))
  desk.press(key.tab_to('A', from: 'B') + key.close_station)
  desk.press(key.up + key.build_station + key.leave)
  desk.add_trials([Report()])
  rows = desk.press(key.open_trial(1) + key.see_plan).lines()[3..9]
  expect rows.map(row => "{row[2..3]}").join("") == "AB  CD" and rows[0].trim().ends_with("none")
}

test "the clock waits while a trial's plan is open" {
  var desk = Desk()
  desk.add_trials([Report()])
  desk.press(key.open_trial(1) + key.see_plan)
  expect desk.wait(1s).contains("paused") and desk.state.county.now == 0
}
