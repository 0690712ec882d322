// The program with no terminal, for the view's tests.
import extra/term_ui as ui
import extra/tui { Frame, Key }
import ../app { App }
import ../clock
import ../county { County }
import ../fleet { Fleet }
import ../land { Land, Place }
import ../report { Report }
import ../sample
import ../station { Station }
import ../view/screen
import ../work { Trial }
import ./key

pub data Desk { state: App, session: ui.Session, size: (Int, Int) }

pub fn Desk.new(size: (Int, Int) = (80, 24)) -> Desk {
  Desk { state: App(sample.start(1)), session: ui.Session.new(size), size }
}

pub fn Desk.frame(edit self) -> Frame {
  @session.render((edit provider) => with ui.View = edit provider {
    screen.show(edit @state, @size.0, @size.1)
  })
}

// Types the keys, and returns the text on the screen.
pub fn Desk.press(edit self, typed: Str) -> ignorable Text {
  @session.send_keys(typed, uses_alt: false)
  @frame().text()
}

// Each one picks a key for press_any.
pub type Choices = List<u8> where it.size <= 40

// Presses one of the keys that the screen listens for, and lets a tick's time pass.
pub fn Desk.press_any(edit self, choice: u8, except: [Key] = []) {
  events =
    @session.active_events().filter(event => not (event is :key(typed, _) and except.has(typed)))
  @session.send_event(events[choice % events.size])
  @wait(50ms)
}

// Resizes the terminal, and returns the text on the screen.
pub fn Desk.resize(edit self, size: (Int, Int)) -> ignorable Text {
  @size = size
  @session.resize(size)
  @press("")
}

// Lets time pass, a tick at a time, until the screen shows the text.
pub fn Desk.watch_for(edit self, text: Str) -> ignorable Text {
  for _ in 0..1000 {
    shown = @press("")
    if shown.contains(text) { return shown }
    @session.advance(50ms)
  }

  panic("the screen never showed {text}")
}

// Lets time pass, a tick at a time, and returns the text on the screen.
pub fn Desk.wait(edit self, time: Duration) -> ignorable Text {
  for _ in 0..time.ms() / 50 {
    _ = @frame()
    @session.advance(50ms)
  }

  @press("")
}

// Moves the county's clock on, even if it's paused, and returns the text on the screen.
pub fn Desk.pass(edit self, seconds: Size) -> ignorable Text {
  @state.county.advance_to(@state.county.now + seconds)
  @press("")
}

// Adds trials of today's plan, without running them.
pub fn Desk.add_trials(edit self, reports: [Report]) {
  for report in reports {
    @state.trials.push(Trial { plan: @state.county.plan(), report })
  }
}

// Presses q, and then stays. Returns whether that warned of unsaved work.
pub fn Desk.warns(edit self) -> Bool {
  question = "{@press(key.quit).lines()[22].trim()}"
  @press(key.escape)
  expect question == "Quit?" or question.starts_with("Quit? You have unsaved work.")
  question != "Quit?"
}

// Desks that tests start from.

// One staffed pumper in the corner, two fields from a downtown square. Its first call is just in.
pub fn first_call() -> Desk {
  var desk = Desk(), drawn = Land(), built = Fleet()
  drawn.square(Place(2, 0)).zone = :downtown
  built.add_engine(:pumper, built.open_station(Station { place: Place(0, 0), is_staffed: true }))
  desk.state.county = County(drawn, built, 1)
  desk.state.is_paused = true
  desk.state.cursor = Place(1, 0)
  edit county = desk.state.county
  while county.recent.is_empty() { county.advance_to(county.now + 1) }
  desk
}

// The sample with far more calls than it can answer, and every station asking for cover. Some kinds
// of call have no engine, so that they wait while others are free.
pub fn busy_desk(seed: Int, minutes: u8) -> Desk {
  var desk = Desk()
  desk.state.county = sample.start(seed)
  edit county = desk.state.county
  for place in land.places[..200] { county.set_zone(place, :downtown) }
  county.change_fleet((edit fleet) => fleet.retire_engine(2))
  for letter in county.fleet.letters() {
    asking = Station { ..county.fleet.station(letter), cover_delay: 0, lending: :keeps_none }
    county.change_fleet((edit fleet) => fleet.change_station(letter, asking))
  }

  county.advance_to(5 * minutes * clock.minute)
  desk
}

// Pauses and runs a trial. Then moves A to the top left corner, draws road on the two squares to
// its right, and builds E below the second of them.
pub fn changed_since_trial() -> Desk {
  var desk = Desk()
  desk.press(key.pause + key.run_trial + key.leave)
  desk.press(key.tab_to('A') + key.pick_up + key.from_a_to_corner + key.put_down)
  desk.press(key.right + key.draw_roads + key.lower_pen + key.right + key.escape)
  desk.press(key.down + key.build_station + key.leave)
  desk
}
