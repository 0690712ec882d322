// Changing the target with < and >.
import ../clock
import ../land { Place }
import ../report { Report }
import ../testing/desk { Desk }
import ../testing/key
import ../testing/shown { has_words, summary }

test "< lowers the target for the legend, a trial and the year" {
  set_time_limit(120s)
  var desk = Desk()
  expect has_words(desk.press(key.pause + key.lower_target.repeat(2)), "within 5 min within 8")
  expect summary(desk.press(key.run_trial)) == "Within 8 minutes: 2,777 125 218"
  expect summary(desk.press(key.end_year)) == "On time: 2,777 125 218"
}

test "a trial keeps its target, its figures and its maps when the target changes" {
  set_time_limit(120s)
  var desk = Desk()
  desk.press(key.pause + key.run_trial)
  maps = [desk.press(key.overlap_map), desk.press(key.distance_map)]
  desk.press(key.leave.repeat(2) + key.raise_target.repeat(4))
  expect summary(desk.press(key.run_trial)) == "Within 14 minutes: 3,028 18 74"
  shown = desk.press(key.previous_report)
  expect summary(shown) == "Within 10 minutes: 2,900 112 108"
  expect has_words(shown, "trial 1 10 92.9% 112 108") and has_words(shown, "trial 2 14 97.0% 18 74")
  expect [desk.press(key.overlap_map), desk.press(key.distance_map)] == maps
}

test "the target stays put at 4 and at 20" {
  set_time_limit(120s)
  var desk = Desk()
  expect has_words(desk.press(key.pause + key.lower_target.repeat(10)), "within 1 min within 4")
  expect summary(desk.press(key.run_trial)) == "Within 4 minutes: 1,636 74 1,410"
  expect has_words(desk.press(key.leave + key.raise_target.repeat(20)), "within 17 min within 20")
  expect summary(desk.press(key.run_trial)) == "Within 20 minutes: 3,067 8 45"
}

test "a verdict stays when the target changes" {
  set_time_limit(120s)
  var desk = Desk()
  desk.press(key.pause + key.lower_target.repeat(6))
  expect desk.pass(3 * clock.hour).contains("#4 0:00+4:00+0:48")
  for shown in [desk.press(""), desk.press(key.raise_target.repeat(6))] {
    expect has_words(shown, "0 on time 0 overlap 1 distance")
    expect has_words(shown, "02:23 medical distance")
  }

  expect summary(desk.press(key.end_year)) == "On time: 2,899 112 109"
}

test "a call that's waiting keeps the target that it was made under" {
  var desk = Desk()
  desk.press(key.pause + key.raise_target.repeat(10))
  for number in 1..=5 {
    desk.state.county.change_fleet((edit fleet) => fleet.retire_engine(number))
  }

  expect desk.pass(2 * clock.hour + 34 * clock.minute).contains("1 waiting: medical")
  shown = desk.press(key.lower_target.repeat(16) + key.panel_of('C') + key.add_pumper + key.leave)
  expect desk.state.county.target == 4 and shown.contains("1 pumper C turning out")
  expect has_words(shown, "1 on time 0 overlap 0 distance")
  expect has_words(shown, "02:23 medical on time")
}

test "< and > do nothing anywhere but on the map" {
  var desk = Desk()
  desk.add_trials([Report()])
  desk.state.county.set_ground(Place(0, 0), :road)
  shown = desk.press(each(key.ways_off_the_map))
  expect desk.press(each(key.lower_target, key.raise_target, "[", "]")) == shown
    and desk.state.county.target == 10
}
