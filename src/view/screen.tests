import system { FakeDisk }
import ../county { County }
import ../fleet { Fleet }
import ../land { Ground, Land, Place }
import ../station { Station }
import ../testing/counties { expect_same_county, small_county }
import ../testing/desk { Choices, Desk }
import ../testing/key
import ../testing/shown { has_words }

with Fs, Disk, FileInfo, FileControl = FakeDisk.new()

test "the clock runs at the chosen speed, and stops for Space" {
  var desk = Desk()
  desk.press(key.slower.repeat(5) + key.faster)
  desk.session.advance(50ms)
  desk.press("")
  expect desk.state.county.now == 15

  desk.press(key.pause)
  desk.session.advance(1s)
  expect desk.press("").contains("paused") and desk.state.county.now == 15
}

test "= is the same as +, the speed stops at either end, and Enter leaves the help" {
  var desk = Desk()
  expect has_words(desk.press(key.pause + "=".repeat(5) + key.resume), "2 days/s")
  slowest = desk.press(key.pause + key.slower.repeat(8) + key.resume)
  expect has_words(slowest, "1 min/s")
  expect desk.press(key.help).contains("SYMBOLS") and desk.press(key.leave) == slowest
}

test "the clock waits while a report or the help is open" {
  (keys, title) = each(
    (key.open_report, "Report on year 1 so far"),
    (key.open_report + key.overlap_map, "overlap in year 1"),
    (key.help, "SYMBOLS"),
  )
  var desk = Desk()
  expect desk.press(keys).contains(title)
  desk.session.advance(1s)
  expect desk.press("").contains("paused") and desk.state.county.now == 0
}

test "the header counts this year's responses" {
  var desk = Desk()
  desk.state.county = small_county()
  header_line = desk.pass(clock.year + 200 * clock.day).lines()[0]
  so_far = desk.state.county.years[1].answered
  expect header_line.trim()
    .ends_with(" {so_far.on_time} on time  {so_far.overlap} overlap  {so_far.distance} distance")
}

test "the help fits the smallest screen" {
  var desk = Desk()
  shown = desk.press(key.help)
  expect help_text.lines().all(line => shown.contains(line)) and shown.contains("Esc back")
}

// The map's three scales each leave the least room beside them at one of these sizes.
test "nothing is cut off, however long calls wait and engines take" {
  set_time_limit(120s)
  size = each((80, 24), (106, 24), (132, 42))
  wait = each(0, 10 * clock.day, 100 * clock.day, 3 * clock.year, 20 * clock.year)
  (ground, turnout) = each((Ground.highway, 0), (:field, 5 * clock.minute), (:water, clock.hour))
  var desk = Desk(size), drawn = Land(), built = Fleet()
  for place in land.places { drawn.square(place).ground = ground }
  drawn.square(Place(25, 17)).zone = :crash_spot
  _ = built.open_station(Station {
    place: Place(0, 0),
    day_turnout: turnout,
    night_turnout: turnout,
  })

  desk.state.county = County(drawn, built, 1)
  desk.pass(wait)
  desk.state.county.change_fleet((edit fleet) => fleet.add_engine(:pumper, 'A'))

  for seconds in [0, 30 * clock.day] {
    expect not desk.pass(seconds).contains("…")
    expect not desk.press(key.open_report).contains("…")
    desk.press(key.escape)
  }
}

// A terminal that's too small.

test "a terminal that's too small says so" {
  var desk = Desk((40, 10))
  expect desk.press("").contains("The county needs a terminal")
}

test "keys don't act on a county that can't be seen" {
  var desk = Desk()
  shown = desk.press(key.pause + key.panel_of('A') + key.to_second_engine)
  expect shown.contains("x retire")
  desk.resize((79, 24))
  desk.press(key.retire + key.resume + key.quit.repeat(2))
  desk.wait(3s)
  expect desk.resize((80, 24)) == shown and not desk.session.has_quit()
}

test "a program that starts in too small a terminal waits for a larger one" {
  var desk = Desk((79, 24))
  desk.press(key.run_trial)
  desk.wait(3s)
  shown = desk.resize((80, 24))
  expect has_words(shown, "Year 1, day 1 00:00 night 15 min/s") and shown.contains("1 pumper A")
  desk.wait(50ms)
  expect desk.state.county.now == 45 and desk.state.trials.is_empty()
}

test "a move goes on once the terminal is large enough again" {
  var desk = Desk()
  desk.press(key.tab_to('A') + key.pick_up + key.right)
  desk.resize((80, 23))
  desk.press(key.right + key.put_down)
  expect desk.resize((80, 24)).contains("Moving station A.")
  expect desk.state.county.fleet.station('A').place == Place(10, 7)
  desk.press(key.escape)
  expect desk.state.county.fleet.station('A').place == Place(9, 7)
}

type Shortfall = Int where 1 <= it <= 24

test "whatever is open, and whatever is typed, too small a terminal changes nothing" (
  before: Choices,
  meanwhile: Choices,
  shortfall: Shortfall,
  is_narrow: Bool,
) {
  set_time_limit(120s)
  var desk = Desk()
  desk.state.county = small_county()
  desk.press(key.tab_to('A'))
  for choice in before { desk.press_any(choice, except: [:char('q')]) }
  (shown, was, events) = (desk.press(""), desk.state, desk.session.active_events())

  // The first key comes before the screen has been drawn at its new size.
  desk.size = if is_narrow { (80 - shortfall, 50) } else { (200, 24 - shortfall) }
  desk.session.resize(desk.size)
  for choice in meanwhile {
    desk.session.send_event(events[choice % events.size])
    desk.wait(50ms)
  }

  desk.wait(1s)
  expect desk.resize((80, 24)) == shown and not desk.session.has_quit()
  now = desk.state
  expect now.mode == was.mode and now.cursor == was.cursor and now.trials == was.trials
  expect now.speed == was.speed and now.is_paused == was.is_paused
  expect_same_county(now.county, was.county)
}
