// Going back to a trial's plan with b.
import ../clock
import ../land { Place }
import ../report { Counts, Report }
import ../sample
import ../testing/counties { expect_same_county }
import ../testing/desk { Desk, busy_desk, changed_since_trial, first_call }
import ../testing/key
import ../testing/shown { has_words }
import ../work { Trial }

test "b asks before today's plan is lost, and then brings the trial's back" {
  set_time_limit(120s)
  var desk = changed_since_trial()
  changed = desk.state.county.plan()
  page = desk.press(key.open_trial(1) + each("", key.see_plan))
  expect page.contains("b go back to")
  asking = desk.press(key.go_back)
  expect asking.contains("Go back to trial 1?") and asking.lines()[..22] == page.lines()[..22]
  expect desk.press(key.escape) == page and desk.state.county.plan() == changed

  expect desk.press(key.go_back + key.confirm).contains("You're back at the plan of trial 1.")
  expect desk.state.mode is :watching and desk.state.county.plan() == sample.start(1).plan()
  expect desk.press(key.run_trial).contains("Report on trial 2")
  expect desk.state.trials[1].report.answered
    == Counts { on_time: 2900, overlap: 112, distance: 108 }
  expect desk.state.trials[1] == desk.state.trials[0]
}

test "the clock waits for the question, and leaving it any other way cancels it" {
  var desk = Desk()
  desk.add_trials([Report()])
  desk.press(key.pave_square + key.open_trial(1) + each("", key.see_plan) + key.go_back)
  changed = desk.state.county.plan()
  expect desk.wait(10s).contains("Go back to trial 1?") and desk.state.county.now == 0
  desk.press(each(key.help, key.quit) + key.escape + key.go_back)
  expect desk.state.mode is :watching and desk.state.county.plan() == changed
}

test "on a year's report, p and b only say that they need a trial" {
  var desk = Desk()
  desk.add_trials([Report()])
  expect not desk.press(key.close_station + key.open_report).contains("There's no station here.")
  desk.state.county.set_ground(Place(0, 0), :road)
  shown = desk.press(each(key.see_plan, key.go_back))
  expect desk.state.county.map.square(Place(0, 0)).ground is :road
  expect shown.contains("That needs a trial's report.") and shown.contains("Report on year 1")
  expect not shown.contains("…") and shown.contains("Esc back")
  expect not desk.press(key.next_report).contains("needs a trial")
}

test "an engine on a call can be transferred by going back, but not retired" {
  set_time_limit(120s)
  var desk = Desk()

  // Trial 1 has no engine 4. It's at D in trial 2, and back at C in trial 3.
  desk.press(key.pause + key.panel_of('C') + key.to_first_engine + key.retire + key.leave)
  desk.press(key.run_trial + key.leave)
  desk.press(key.panel_of('D', from: 'C') + key.add_pumper + key.leave)
  desk.press(key.run_trial + key.leave)
  desk.press(key.tab_to('C', from: 'D') + key.transfer_engine(4))
  desk.press(key.run_trial + key.leave)

  while desk.state.county.fleet.engines[3].is_free() { desk.pass(clock.minute) }
  expect desk.press("").contains("02:23 medical")
  was = desk.state.county

  refused = desk.press(key.open_trial(1) + key.go_back)
  expect refused.contains("retire engine 4,") and refused.contains("Report on trial 1")
  expect not refused.contains("…")
    and desk.press(key.see_plan + key.go_back).contains("retire engine 4,")
  expect_same_county(desk.state.county, was)

  shown = desk.press(key.escape + key.next_report + key.go_back)
  expect shown.contains("4 pumper D") and shown.contains("#4 0:00+4:00+0:48")
  expect desk.state.county.fleet.engines[3].duty == was.fleet.engines[3].duty
  :on_call(job) = was.fleet.engines[3].duty else panic("it's on the call")
  expect desk.pass(job.ends - was.now).contains("4 pumper D returning")
  :moving(trip) = desk.state.county.fleet.engines[3].duty else panic("it's driving home")
  expect trip.place_at(trip.arrives) == Place(5, 14)
}

test "the refusal comes before the question" {
  var desk = first_call()
  desk.state.trials.push(Trial { plan: sample.blank(1).plan(), report: Report() })
  shown = desk.press(key.open_trial(1) + each("", key.see_plan) + key.go_back)
  expect shown.contains("retire engine 1,") and not shown.contains("Go back to trial 1?")
}

test "going back keeps the clock and the reports, and answers the calls that were waiting" {
  set_time_limit(120s)
  var desk = Desk()
  desk.press(key.pause + key.run_trial + key.leave)
  desk.press(key.panel_of('A') + key.to_second_engine + key.retire + key.leave + key.end_year)
  before = desk.state.county.years[0]
  expect before.answered == Counts { on_time: 2568, overlap: 339, distance: 108 }
  expect before.still_waiting == 105
  oldest = desk.state.county.waiting.queue(:block_fire)[0].call

  shown = desk.press(key.next_report.repeat(2) + key.go_back + key.confirm)
  expect shown.contains("Year 2, day 1 00:00") and shown.contains("2 ladder A turning out")
  expect desk.state.county.fleet.engines[1].duty is :on_call(job) and job.call == oldest
  after = desk.state.county.years[0]
  expect after.answered == Counts { on_time: 2568, overlap: 339, distance: 109 }
  expect after.still_waiting == 104
  expect desk.state.trials.size == 1
}

test "going back brings the trial's target, and so the same report" {
  set_time_limit(120s)
  var desk = Desk()
  desk.state.county.set_target(8)
  desk.press(key.pause + key.run_trial)
  desk.state.county.set_target(14)
  expect desk.press(key.go_back).contains("Go back to trial 1?") and desk.state.county.target == 14
  shown = desk.press(key.go_back)
  expect shown.contains("Its target came back too.") and has_words(shown, "within 5 min within 8")
  desk.press(key.run_trial)
  expect desk.state.trials[1] == desk.state.trials[0]
  expect not desk.press(key.go_back).contains("came back too")
}

test "going back to today's own plan asks nothing, and changes nothing" (seed: Int, minutes: u8) {
  set_time_limit(120s)
  var desk = busy_desk(seed, minutes)
  was = desk.state.county
  desk.add_trials([Report()])
  desk.press(key.open_trial(1) + key.go_back)
  expect desk.state.mode is :watching
  expect_same_county(desk.state.county, was)
}
