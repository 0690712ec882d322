import io
import system { FakeDisk }
import ../county { County }
import ../fleet { Fleet }
import ../land { Ground, Land, Place }
import ../report { Counts, Report, count_alike, made_up_report }
import ../sample
import ../station { Lending, Station }
import ../testing/counties { expect_same_county, small_county }
import ../testing/desk { Choices, Desk, busy_desk, changed_since_trial, first_call }
import ../testing/key
import ../testing/shown { has_words, summary }

with Fs, Disk, FileInfo, FileControl = FakeDisk.new()

test "a terminal that's too small says so" {
  var desk = Desk((40, 10))
  expect desk.press("").contains("The county needs a terminal")
}

test "keys don't act on a county that can't be seen" {
  var desk = Desk()
  shown = desk.press(" \t\r{key.down.repeat(6)}")
  expect shown.contains("x retire")
  desk.resize((79, 24))
  desk.press("x qq")
  desk.wait(3s)
  expect desk.resize((80, 24)) == shown and not desk.session.has_quit()
}

test "a program that starts in too small a terminal waits for a larger one" {
  var desk = Desk((79, 24))
  desk.press("t")
  desk.wait(3s)
  shown = desk.resize((80, 24))
  expect has_words(shown, "Year 1, day 1 00:00 night 15 min/s") and shown.contains("1 pumper A")
  desk.wait(50ms)
  expect desk.state.county.now == 45 and desk.state.trials.is_empty()
}

test "a move goes on once the terminal is large enough again" {
  var desk = Desk()
  desk.press("\tm{key.right}")
  desk.resize((80, 23))
  desk.press("{key.right}\r")
  expect desk.resize((80, 24)).contains("Moving station A.")
  expect desk.state.county.fleet.station('A').place == Place(10, 7)
  desk.press(key.escape)
  expect desk.state.county.fleet.station('A').place == Place(9, 7)
}

test "the cursor stops at the edge" {
  var desk = Desk()
  desk.press(key.up.repeat(12) + key.left.repeat(15))
  expect desk.state.cursor == Place(0, 0)
}

test "the clock runs at the chosen speed, and stops for Space" {
  var desk = Desk()
  desk.press("-----+")
  desk.session.advance(50ms)
  desk.press("")
  expect desk.state.county.now == 15

  desk.press(" ")
  desk.session.advance(1s)
  expect desk.press("").contains("paused") and desk.state.county.now == 15
}

test "a turnout changes the coverage at once, and stops at zero" {
  var desk = Desk()
  expect desk.press("\t\t\r{key.down}{key.right}{key.down}{key.left}")
    .contains("Response here: 3:30 now")
  expect desk.press("").contains("Day turnout   5:30")
  expect desk.press(key.left.repeat(8)).contains("Night turnout 0:00")
  expect desk.press("{key.up}{key.up}{key.right}").contains("Response here: 1:00 now")
  expect desk.press("{key.down}{key.right}").contains("A staffed crew's turnout is fixed.")
}

test "a station's standby rules can be set" {
  var desk = Desk()
  expect desk.press("\t\r{key.down}{key.down}{key.down}{key.left}").contains("Ask for cover never")
  expect desk.press(key.right).contains("Ask for cover at once")
  expect desk.press(key.right).contains("Ask for cover after 5 min")
  expect desk.press("{key.down}{key.right}").contains("Lend engines  even the last")
  town = desk.state.county.fleet.station('A')
  expect town.cover_delay == 300 and town.lending is :keeps_none
}

test "engines can be added and retired" {
  var desk = Desk()
  expect desk.press("s").contains("No engines yet")
  expect desk.press("plb{key.down.repeat(6)}").contains("medical, house fire, block fire.")
  shown = desk.press("x")
  expect shown.contains("6 pumper E")
    and shown.contains("8 brush  E")
    and not shown.contains("7 ladder")
}

test "the clock waits while a report or the help is open" {
  (keys, title) =
    each(("v", "Report on year 1 so far"), ("vo", "overlap in year 1"), ("?", "SYMBOLS"))
  var desk = Desk()
  expect desk.press(keys).contains(title)
  desk.session.advance(1s)
  expect desk.press("").contains("paused") and desk.state.county.now == 0
}

// The map's three scales each leave the least room beside them at one of these sizes.
test "nothing is cut off, however long calls wait and engines take" {
  set_time_limit(120s)
  size = each((80, 24), (106, 24), (132, 42))
  wait = each(0, 10 * clock.day, 100 * clock.day, 3 * clock.year, 20 * clock.year)
  (ground, turnout) = each((Ground.highway, 0), (:field, 5 * clock.minute), (:water, clock.hour))
  var desk = Desk(size), drawn = Land(), built = Fleet()
  for place in land.places { drawn.square(place).ground = ground }
  drawn.square(Place(25, 17)).zone = :crash_spot
  _ = built.open_station(Station {
    place: Place(0, 0),
    day_turnout: turnout,
    night_turnout: turnout,
  })

  desk.state.county = County(drawn, built, 1)
  desk.pass(wait)
  desk.state.county.change_fleet((edit plan) => plan.add_engine(:pumper, 'A'))

  for seconds in [0, 30 * clock.day] {
    expect not desk.pass(seconds).contains("…")
    expect not desk.press("v").contains("…")
    desk.press(key.escape)
  }
}

test "the header counts this year's responses" {
  var desk = Desk()
  desk.state.county = small_county()
  header_line = desk.pass(clock.year + 200 * clock.day).lines()[0]
  so_far = desk.state.county.years[1].answered
  expect header_line.trim()
    .ends_with(" {so_far.on_time} on time  {so_far.overlap} overlap  {so_far.distance} distance")
}

test "the help fits the smallest screen" {
  var desk = Desk()
  shown = desk.press("?")
  expect help_text.lines().all(line => shown.contains(line)) and shown.contains("Esc back")
}

test "no run of keys panics" (choices: Choices, is_blank: Bool) {
  set_time_limit(120s)
  var desk = Desk()
  desk.state.county = if is_blank { sample.blank(1) } else { small_county() }
  desk.press("\t")
  for choice in choices {
    events = desk.session.active_events()
    desk.session.send_event(events[choice % events.size])
    desk.session.advance(50ms)
    expect desk.press("").starts_with("Year")
  }
}

type Shortfall = Int where 1 <= it <= 24

test "whatever is open, and whatever is typed, too small a terminal changes nothing" (
  before: Choices,
  meanwhile: Choices,
  shortfall: Shortfall,
  is_narrow: Bool,
) {
  set_time_limit(120s)
  var desk = Desk()
  desk.state.county = small_county()
  desk.press("\t")
  for choice in before { desk.press_any(choice, except: [:char('q')]) }
  (shown, was, events) = (desk.press(""), desk.state, desk.session.active_events())

  // The first key comes before the screen has been drawn at its new size.
  desk.size = if is_narrow { (80 - shortfall, 50) } else { (200, 24 - shortfall) }
  desk.session.resize(desk.size)
  for choice in meanwhile {
    desk.session.send_event(events[choice % events.size])
    desk.wait(50ms)
  }

  desk.wait(1s)
  expect desk.resize((80, 24)) == shown and not desk.session.has_quit()
  now = desk.state
  expect now.mode == was.mode and now.cursor == was.cursor and now.trials == was.trials
  expect now.speed == was.speed and now.is_paused == was.is_paused
  expect_same_county(now.county, was.county)
}

test "the help has the keys for plans" {
  var desk = Desk()
  shown = desk.press("?")
  for words in ["w save the plan", "p on its report, see its plan", "b there, go back"] {
    expect has_words(shown, words)
  }
}

test "the hints and the help have the keys for the target, and nothing is cut off or says 10" {
  var desk = Desk()
  desk.press("ff" + each("<", ">").repeat(10))
  (keys, words) =
    each(("", "</> target"), ("\t", "</> target"), ("?", "< > lower, raise the target"))
  shown = desk.press(keys)
  expect has_words(shown, words) and not shown.contains("…") and not has_words(shown, "10")
}

// Keys and escape sequences.

// Opens each of the screens in turn, with a trial whose plan isn't today's.
fn any_screen() -> Desk {
  var desk = Desk()
  desk.state.county = small_county()
  desk.add_trials([Report()])
  desk.state.county.set_ground(Place(0, 1), :road)
  desk.press(
    each(
      "",
      "\t",
      "r",
      "c",
      "\tm",
      "\t\r",
      "v",
      "vo",
      "v{key.down}",
      "v{key.down}p",
      "v{key.down}b",
      "?",
      "q",
    )
  )
  desk
}

fn Desk.twin(self) -> Desk {
  var other = Desk()
  other.state = @state
  other
}

fn Desk.expect_same_as(edit self, edit other: Desk) {
  expect @press("") == other.press("") and @state.county.plan() == other.state.county.plan()
  expect @state.mode == other.state.mode and @state.cursor == other.state.cursor
}

test "no key is lost for coming straight after Esc" {
  set_time_limit(120s)
  var desk = any_screen(), escaped = desk.twin()
  escaped.press(key.escape)
  for event in escaped.session.active_events() {
    :key(:char(typed), _) = event else continue
    var at_once = desk.twin(), apart = desk.twin()
    at_once.press("{key.escape}{typed}f")
    io.remove("county-1.plan")
    for keys in [key.escape, "{typed}", "f"] { apart.press(keys) }
    at_once.expect_same_as(edit apart)
  }
}

test "an arrow that's split does no more than Esc" {
  var split = any_screen(), escaped = split.twin()
  split.press(key.escape)
  escaped.press(key.escape)
  split.press(each("[", "O") + each("A", "B", "C", "D"))
  split.expect_same_as(edit escaped)
}

// Asking for cover in vain.

const no_engines = "This station has no engines of its own"
const no_lender = "No other station could lend"

// The warning about cover that's on the screen, or nothing.
fn cover_warning(shown: Str) -> Text {
  expect not shown.contains("…")
  [no_engines, no_lender].filter(warning => shown.contains(warning)).join(" and ")
}

test "Ask for cover warns when it would do nothing" {
  set_time_limit(120s)
  to_cover = "\r{key.down.repeat(3)}"
  var desk = Desk()
  at_c = desk.press(" \t\t\t{to_cover}")
  expect at_c.contains("Ask for cover after 10 min") and cover_warning(at_c) == ""

  expect cover_warning(desk.press("\r\t\t{to_cover}")) == ""
  expect cover_warning(desk.press(key.right)) == no_lender
  expect cover_warning(desk.press(key.down)) == ""
    and cover_warning(desk.press(key.up)) == no_lender
  expect summary(desk.press("\rt")) == "Within 10 minutes: 2,900 112 108"

  desk.press("\r\t{to_cover}{key.down}{key.right}")
  at_a = desk.press("\r\t\t\t{to_cover}")
  expect at_a.contains("Ask for cover at once") and cover_warning(at_a) == ""
  expect summary(desk.press("\rt")) == "Within 10 minutes: 2,928 84 108"

  expect cover_warning(desk.press("\r{key.up}s{key.down.repeat(3)}")) == ""
  expect cover_warning(desk.press(key.right)) == no_engines
  expect cover_warning(desk.press("p")) == ""
}

type Housed = Int where 0 <= it <= 3

test "the warning goes by each station's engines and rule, whatever the engines are doing" (
  stations: [(Housed, Lending); 3],
  asks: Bool,
  minutes: u8,
) {
  var desk = Desk(), drawn = Land(), built = Fleet()
  for place in land.places[..100] { drawn.square(place).zone = :downtown }
  for at, (housed, lending) in stations {
    cover_delay: Size? = if asks { 0 } else { none }
    letter = built.open_station(Station { place: Place(10 * at, 0), lending, cover_delay })
    for _ in 0..housed { built.add_engine(:pumper, letter) }
  }

  desk.state.county = County(drawn, built, 1)
  desk.pass(minutes * clock.minute)
  has_lender = stations[1..].any(
    ((housed, lending)) => (lending is :keeps_none and housed >= 1)
      or (lending is :keeps_one and housed >= 2)
  )
  expected = if not asks {
    ""
  } else if stations[0].0 == 0 {
    no_engines
  } else if has_lender {
    ""
  } else {
    no_lender
  }

  expect cover_warning(desk.press("\t\r{key.down.repeat(3)}")) == expected
}
