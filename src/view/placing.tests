// Building, moving and closing stations from the map.
import ../land { Place }
import ../station { Station }
import ../testing/counties { expect_same_county }
import ../testing/desk { Choices, Desk, busy_desk }
import ../testing/key
import ../testing/shown { has_words }

test "a station can be built, given an engine, emptied and closed" {
  var desk = Desk()
  expect desk.press(key.transfer_engine(2)).contains("There's no station here.")
  expect desk.press(key.build_station + key.leave + key.transfer_engine(2))
    .contains("2 ladder E ready")
  expect desk.press(key.close_station).contains("Move or retire this station's engines first.")
  expect desk.press(key.tab_to('A') + key.transfer_engine(2)).contains("2 ladder A ready")
  desk.press(key.tab_to('D', from: 'A') + key.next_station + key.close_station)
  expect desk.state.county.fleet.letters() == ['A', 'B', 'C', 'D']
}

test "a station's coverage moves with it, and Escape puts it back" {
  var desk = Desk()
  expect desk.press(key.tab_to('A') + key.pick_up + key.up.repeat(2))
    .contains("Response here: 1:00 now")
  desk.press(key.put_down + key.pick_up + key.left + key.escape)
  expect desk.state.county.fleet.station('A').place == Place(9, 5)
}

test "a station can be carried past another, but not put down on it" {
  var desk = Desk()
  desk.press(key.build_station + key.leave + key.left + key.build_station + key.leave)
  expect desk.press(key.pick_up + key.right + key.put_down)
    .contains("There's a station there already.")
  desk.press(key.right + key.put_down)
  expect desk.state.county.fleet.station('F').place == Place(14, 9) and desk.state.mode is :watching
}

test "year 1 counts only the site where a station ends up, as a trial does" {
  set_time_limit(120s)
  (ending, counts) = each((key.escape, (2900, 112, 108)), (key.put_down, (1144, 97, 1879)))
  var desk = Desk()
  desk.press(key.pause + key.faster.repeat(3))
  desk.press(key.tab_to('A') + key.pick_up + key.from_a_to_corner + key.resume)
  expect has_words(desk.wait(3s), "Year 1, day 1 00:00 night paused")
  expect has_words(desk.press(ending), "Year 1, day 1 00:00 night 2 days/s")
  desk.press(key.end_year + key.run_trial)
  for report in [desk.state.county.years[0], desk.state.trials[0].report] {
    expect (report.answered.on_time, report.answered.overlap, report.answered.distance) == counts
  }
}

test "the clock stands still during a move, and doesn't make up the time" {
  var desk = Desk()
  desk.wait(100ms)
  desk.press(key.tab_to('A') + key.pick_up)
  expect desk.wait(3s).contains("paused") and desk.state.county.now == 90
  expect desk.press(each(key.put_down, key.escape)).contains("15 min/s")
    and desk.state.county.now == 90
  desk.wait(50ms)
  expect desk.state.county.now == 135
}

test "a clock that was paused before a move stays paused" {
  var desk = Desk()
  desk.press(key.pause + key.tab_to('A') + key.pick_up + key.right)
  desk.press(each(key.put_down, key.escape))
  expect desk.wait(1s).contains("paused") and desk.state.county.now == 0
}

test "Space, + and - during a move only set what the clock does afterwards" {
  (clock_key, pace) = each((key.pause, "paused"), (key.faster, "1 hour/s"), (key.slower, "5 min/s"))
  var desk = Desk()
  desk.press(key.tab_to('A') + key.pick_up + clock_key)
  expect desk.wait(1s).contains("paused") and desk.state.county.now == 0
  expect desk.press(key.put_down).contains(pace)
}

type MoveEnding = put_down | put_back | help | quit

test "wherever a station is carried, only the site where it's put down changes the county" (
  seed: Int,
  minutes: u8,
  tabs: u8,
  choices: Choices,
  ending: MoveEnding,
) {
  set_time_limit(120s)
  var desk = busy_desk(seed, minutes), expected = desk.state.county
  desk.press(key.next_station.repeat(1 + tabs % 4) + key.pick_up)
  :carrying(letter, _) = desk.state.mode else panic("it was picked up")
  desk.wait(50ms)
  for choice in choices {
    desk.press_any(choice, except: [:enter, :escape, :char('?'), :char('q')])
  }

  if ending is :put_down {
    moved = Station { ..expected.fleet.station(letter), place: desk.state.cursor }
    expected.change_fleet((edit fleet) => fleet.change_station(letter, moved)) catch _ { return }
  }

  desk.press(match ending {
    :put_down => key.put_down
    :put_back => key.escape
    :help => key.help
    :quit => key.quit
  })

  expect desk.state.mode is not :carrying(_, _)
  expect_same_county(desk.state.county, expected)
}
