import ../county { County }
import ../fleet { Fleet }
import ../land { Land, Place }
import ../station { Lending }
import ../testing/desk { Desk }
import ../testing/key
import ../testing/shown { summary }

const no_engines = "This station has no engines of its own"
const no_lender = "No other station could lend"

// The warning about cover that's on the screen, or nothing.
fn cover_warning(shown: Str) -> Text {
  expect not shown.contains("…")
  [no_engines, no_lender].filter(warning => shown.contains(warning)).join(" and ")
}

test "a turnout changes the coverage at once, and stops at zero" {
  var desk = Desk()
  desk.press(key.panel_of('B') + key.to_day_turnout + key.increase)
  expect desk.press(key.down + key.decrease).contains("Response here: 3:30 now")
  expect desk.press("").contains("Day turnout   5:30")
  expect desk.press(key.decrease.repeat(8)).contains("Night turnout 0:00")
  expect desk.press(key.up.repeat(2) + key.switch_crew).contains("Response here: 1:00 now")
  expect desk.press(key.down + key.increase).contains("A staffed crew's turnout is fixed.")
}

test "a station's standby rules can be set" {
  var desk = Desk()
  expect desk.press(key.panel_of('A') + key.to_cover + key.decrease).contains("Ask for cover never")
  expect desk.press(key.increase).contains("Ask for cover at once")
  expect desk.press(key.increase).contains("Ask for cover after 5 min")
  expect desk.press(key.down + key.increase).contains("Lend engines  even the last")
  town = desk.state.county.fleet.station('A')
  expect town.cover_delay == 300 and town.lending is :keeps_none
}

test "engines can be added and retired" {
  var desk = Desk()
  expect desk.press(key.build_station).contains("No engines yet")
  expect desk.press(key.add_pumper + key.add_ladder + key.add_brush + key.to_second_engine)
    .contains("medical, house fire, block fire.")
  shown = desk.press(key.retire)
  expect shown.contains("6 pumper E")
    and shown.contains("8 brush  E")
    and not shown.contains("7 ladder")
}

test "Ask for cover warns when it would do nothing" {
  set_time_limit(120s)
  var desk = Desk()
  at_c = desk.press(key.pause + key.panel_of('C') + key.to_cover)
  expect at_c.contains("Ask for cover after 10 min") and cover_warning(at_c) == ""

  expect cover_warning(desk.press(key.leave + key.panel_of('A', from: 'C') + key.to_cover)) == ""
  expect cover_warning(desk.press(key.increase)) == no_lender
  expect cover_warning(desk.press(key.down)) == ""
    and cover_warning(desk.press(key.up)) == no_lender
  expect summary(desk.press(key.leave + key.run_trial)) == "Within 10 minutes: 2,900 112 108"

  desk.press(key.leave + key.panel_of('B', from: 'A') + key.to_lending + key.increase)
  at_a = desk.press(key.leave + key.panel_of('A', from: 'B') + key.to_cover)
  expect at_a.contains("Ask for cover at once") and cover_warning(at_a) == ""
  expect summary(desk.press(key.leave + key.run_trial)) == "Within 10 minutes: 2,928 84 108"

  desk.press(key.leave + key.up + key.build_station)
  expect cover_warning(desk.press(key.to_cover)) == ""
  expect cover_warning(desk.press(key.increase)) == no_engines
  expect cover_warning(desk.press(key.add_pumper)) == ""
}

type Housed = Int where 0 <= it <= 3

test "the warning goes by each station's engines and rule, whatever the engines are doing" (
  stations: [(Housed, Lending); 3],
  asks: Bool,
  minutes: u8,
) {
  var desk = Desk(), drawn = Land(), built = Fleet()
  for place in land.places[..100] { drawn.square(place).zone = :downtown }
  for at, (housed, lending) in stations {
    cover_delay: Size? = if asks { 0 } else { none }
    letter = built.open_station(Station { place: Place(10 * at, 0), lending, cover_delay })
    for _ in 0..housed { built.add_engine(:pumper, letter) }
  }

  desk.state.county = County(drawn, built, 1)
  desk.pass(minutes * clock.minute)
  has_lender = stations[1..].any(
    ((housed, lending)) => (lending is :keeps_none and housed >= 1)
      or (lending is :keeps_one and housed >= 2)
  )
  expected = if not asks {
    ""
  } else if stations[0].0 == 0 {
    no_engines
  } else if has_lender {
    ""
  } else {
    no_lender
  }

  expect cover_warning(desk.press(key.panel_of('A') + key.to_cover)) == expected
}

test "a tie goes to the lower number, so the engines' numbers can change a trial" {
  set_time_limit(120s)
  var desk = Desk()
  desk.press(key.pause + key.panel_of('A') + key.to_second_engine + key.retire.repeat(2))
  shown = desk.press(key.add_ladder + key.add_pumper)
  expect shown.contains("1 ladder A") and shown.contains("2 pumper A")
  expect summary(desk.press(key.leave + key.run_trial)) == "Within 10 minutes: 2,917 95 108"
}

test "in a panel, Tab opens the next one, a digit brings an engine, and a tenth is refused" {
  set_time_limit(120s)
  var desk = Desk()
  expect desk.press(key.pause + key.panel_of('D')).contains("Station D")
  expect desk.press(key.next_station).contains("Station A")
  expect desk.press(key.transfer_engine(5)).contains("5 brush  A")
  expect desk.press(key.transfer_engine(9)).contains("There's no engine with that number.")
  expect summary(desk.press(key.leave + key.run_trial)) == "Within 10 minutes: 2,939 47 134"

  shown = desk.press(key.leave + key.open_panel + key.add_pumper.repeat(5))
  for number in 6..=9 { expect shown.contains("{number} pumper A") }
  expect shown.contains("The county can have nine engines at most.")
}
