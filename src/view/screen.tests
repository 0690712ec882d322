import file_details
import io
import system { FakeDisk }
import ../app { SaveFile }
import ../county { County }
import ../fleet { Fleet }
import ../land { Ground, Land, Place }
import ../report { Counts, Report, count_alike, made_up_report }
import ../sample
import ../station { Lending, Station }
import ../testing/counties { expect_same_county, small_county }
import ../testing/desk { Choices, Desk, busy_desk, changed_since_trial, first_call }
import ../testing/key
import ../testing/shown { has_words, summary }
import ../work { Trial, Work, before_targets }

with Fs, Disk, FileInfo, FileControl = FakeDisk.new()

test "a terminal that's too small says so" {
  var desk = Desk((40, 10))
  expect desk.press("").contains("The county needs a terminal")
}

test "keys don't act on a county that can't be seen" {
  var desk = Desk()
  shown = desk.press(" \t\r{key.down.repeat(6)}")
  expect shown.contains("x retire")
  desk.resize((79, 24))
  desk.press("x qq")
  desk.wait(3s)
  expect desk.resize((80, 24)) == shown and not desk.session.has_quit()
}

test "a program that starts in too small a terminal waits for a larger one" {
  var desk = Desk((79, 24))
  desk.press("t")
  desk.wait(3s)
  shown = desk.resize((80, 24))
  expect has_words(shown, "Year 1, day 1 00:00 night 15 min/s") and shown.contains("1 pumper A")
  desk.wait(50ms)
  expect desk.state.county.now == 45 and desk.state.trials.is_empty()
}

test "a move goes on once the terminal is large enough again" {
  var desk = Desk()
  desk.press("\tm{key.right}")
  desk.resize((80, 23))
  desk.press("{key.right}\r")
  expect desk.resize((80, 24)).contains("Moving station A.")
  expect desk.state.county.fleet.station('A').place == Place(10, 7)
  desk.press(key.escape)
  expect desk.state.county.fleet.station('A').place == Place(9, 7)
}

test "a notice waits while the terminal is too small" {
  var desk = Desk()
  shown = desk.press("x")
  expect shown.contains("There's no station here.")
  desk.resize((79, 24))
  desk.wait(2 * notice_time)
  expect desk.resize((80, 24)) == shown
  expect not desk.wait(notice_time).contains("There's no station here.")
}

test "the cursor stops at the edge" {
  var desk = Desk()
  desk.press(key.up.repeat(12) + key.left.repeat(15))
  expect desk.state.cursor == Place(0, 0)
}

test "the clock runs at the chosen speed, and stops for Space" {
  var desk = Desk()
  desk.press("-----+")
  desk.session.advance(50ms)
  desk.press("")
  expect desk.state.county.now == 15

  desk.press(" ")
  desk.session.advance(1s)
  expect desk.press("").contains("paused") and desk.state.county.now == 15
}

test "a turnout changes the coverage at once, and stops at zero" {
  var desk = Desk()
  expect desk.press("\t\t\r{key.down}{key.right}{key.down}{key.left}")
    .contains("Response here: 3:30 now")
  expect desk.press("").contains("Day turnout   5:30")
  expect desk.press(key.left.repeat(8)).contains("Night turnout 0:00")
  expect desk.press("{key.up}{key.up}{key.right}").contains("Response here: 1:00 now")
  expect desk.press("{key.down}{key.right}").contains("A staffed crew's turnout is fixed.")
}

test "a station's standby rules can be set" {
  var desk = Desk()
  expect desk.press("\t\r{key.down}{key.down}{key.down}{key.left}").contains("Ask for cover never")
  expect desk.press(key.right).contains("Ask for cover at once")
  expect desk.press(key.right).contains("Ask for cover after 5 min")
  expect desk.press("{key.down}{key.right}").contains("Lend engines  even the last")
  town = desk.state.county.fleet.station('A')
  expect town.cover_delay == 300 and town.lending is :keeps_none
}

test "engines can be added and retired" {
  var desk = Desk()
  expect desk.press("s").contains("No engines yet")
  expect desk.press("plb{key.down.repeat(6)}").contains("medical, house fire, block fire.")
  shown = desk.press("x")
  expect shown.contains("6 pumper E")
    and shown.contains("8 brush  E")
    and not shown.contains("7 ladder")
}

test "the clock waits while a report or the help is open" {
  (keys, title) =
    each(("v", "Report on year 1 so far"), ("vo", "overlap in year 1"), ("?", "SYMBOLS"))
  var desk = Desk()
  expect desk.press(keys).contains(title)
  desk.session.advance(1s)
  expect desk.press("").contains("paused") and desk.state.county.now == 0
}

test "the end of a year is announced" {
  var desk = Desk()
  desk.state.county = small_county()
  desk.state.county.advance_to(clock.year - 100)
  expect desk.watch_for("Year 2, day 1").contains("Year 1 is over.")
}

// The map's three scales each leave the least room beside them at one of these sizes.
test "nothing is cut off, however long calls wait and engines take" {
  set_time_limit(120s)
  size = each((80, 24), (106, 24), (132, 42))
  wait = each(0, 10 * clock.day, 100 * clock.day, 3 * clock.year, 20 * clock.year)
  (ground, turnout) = each((Ground.highway, 0), (:field, 5 * clock.minute), (:water, clock.hour))
  var desk = Desk(size), drawn = Land(), built = Fleet()
  for place in land.places { drawn.square(place).ground = ground }
  drawn.square(Place(25, 17)).zone = :crash_spot
  _ = built.open_station(Station {
    place: Place(0, 0),
    day_turnout: turnout,
    night_turnout: turnout,
  })

  desk.state.county = County(drawn, built, 1)
  desk.pass(wait)
  desk.state.county.change_fleet((edit plan) => plan.add_engine(:pumper, 'A'))

  for seconds in [0, 30 * clock.day] {
    expect not desk.pass(seconds).contains("…")
    expect not desk.press("v").contains("…")
    desk.press(key.escape)
  }
}

test "the header counts this year's responses" {
  var desk = Desk()
  desk.state.county = small_county()
  header_line = desk.pass(clock.year + 200 * clock.day).lines()[0]
  so_far = desk.state.county.years[1].answered
  expect header_line.trim()
    .ends_with(" {so_far.on_time} on time  {so_far.overlap} overlap  {so_far.distance} distance")
}

test "the help fits the smallest screen" {
  var desk = Desk()
  shown = desk.press("?")
  expect help_text.lines().all(line => shown.contains(line)) and shown.contains("Esc back")
}

test "q asks before the plan is lost" {
  var desk = Desk()
  expect desk.press("").contains("q quit")
  desk.press("r\r")
  expect desk.press("q{key.escape}q").contains("You have unsaved work.")
    and not desk.session.has_quit()
  desk.press("q")
  expect desk.session.has_quit()
}

test "no run of keys panics" (choices: Choices, is_blank: Bool) {
  set_time_limit(120s)
  var desk = Desk()
  desk.state.county = if is_blank { sample.blank(1) } else { small_county() }
  desk.press("\t")
  for choice in choices {
    events = desk.session.active_events()
    desk.session.send_event(events[choice % events.size])
    desk.session.advance(50ms)
    expect desk.press("").starts_with("Year")
  }
}

type Shortfall = Int where 1 <= it <= 24

test "whatever is open, and whatever is typed, too small a terminal changes nothing" (
  before: Choices,
  meanwhile: Choices,
  shortfall: Shortfall,
  is_narrow: Bool,
) {
  set_time_limit(120s)
  var desk = Desk()
  desk.state.county = small_county()
  desk.press("\t")
  for choice in before { desk.press_any(choice, except: [:char('q')]) }
  (shown, was, events) = (desk.press(""), desk.state, desk.session.active_events())

  // The first key comes before the screen has been drawn at its new size.
  desk.size = if is_narrow { (80 - shortfall, 50) } else { (200, 24 - shortfall) }
  desk.session.resize(desk.size)
  for choice in meanwhile {
    desk.session.send_event(events[choice % events.size])
    desk.wait(50ms)
  }

  desk.wait(1s)
  expect desk.resize((80, 24)) == shown and not desk.session.has_quit()
  now = desk.state
  expect now.mode == was.mode and now.cursor == was.cursor and now.trials == was.trials
  expect now.speed == was.speed and now.is_paused == was.is_paused
  expect_same_county(now.county, was.county)
}

// Saving.

// Presses q, and then stays.
fn Desk.warns(edit self) -> Bool {
  question = "{@press("q").lines()[22].trim()}"
  @press(key.escape)
  expect question == "Quit?" or question.starts_with("Quit? You have unsaved work.")
  question != "Quit?"
}

test "q warns just when the plan or the trials differ" {
  (keys, is_different) = each(
    ("", false),
    ("f+ {key.up}", false),
    ("r\r", true),
    ("r\r4", false),
    ("c\r", true),
    ("s", true),
    ("s\rx", false),
    ("\tm{key.up}", false),  // q puts it back.
    ("\tm{key.up}\r", true),
    ("\t\r{key.down.repeat(3)}{key.right}", true),
    ("\t\r{key.down.repeat(3)}{key.right}{key.left}", false),
    ("\t3", true),
    ("\t3\t3", false),
    ("\t\rp", true),
    (">", true),
    ("><", false),
    ("[", false),
    ("]", false),
    ("t", true),
    ("y", false),
  )
  var desk = Desk()
  desk.pass(3 * clock.hour)
  desk.press(keys)
  expect desk.warns() == is_different and Fs.files.is_empty()
}

test "q compares with what was last saved" {
  var desk = Desk()
  desk.add_trials([Report()])
  desk.press("r\r{key.escape}w")
  expect not desk.warns()
  desk.press("v{key.down}bb")
  expect desk.warns()
  desk.press("r\r")
  expect not desk.warns()
}

test "w saves from the map or a report, and names the file" {
  var desk = Desk()
  desk.state = App(sample.start(7))
  desk.add_trials([made_up_report()])
  desk.press("r\r{key.escape}")
  expect desk.press(each("", "\t", "v", "v{key.down}")).contains("w save")
  shown = desk.press("w")
  expect shown.contains("Saved the plan and 1 trial in ./county-1.plan") and not shown.contains("…")
  expect Work.decode(io.read("county-1.plan"))
    == Work { seed: 7, plan: desk.state.county.plan(), trials: desk.state.trials }
}

test "the first save takes the first unused name, and later saves keep it" {
  for name in ["county-1.plan", "county-2.plan/notes", "county-4.plan"] { Fs.files[name] = ['x'] }
  var desk = Desk()
  expect desk.press("w").contains("in ./county-3.plan")
  io.remove("county-1.plan")
  expect desk.press("r\r{key.escape}w").contains("in ./county-3.plan")
  expect Fs.files.keys().sorted() == ["county-2.plan/notes", "county-3.plan", "county-4.plan"]
  expect Work.decode(io.read("county-3.plan")).plan == desk.state.county.plan()
  expect io.read("county-4.plan") == ['x']
}

test "a save that fails says why, and can be tried again" {
  var desk = Desk()
  if each(true, false) { desk.press("w") }
  desk.add_trials([Report()])
  (files, room) = (Fs.files, Fs.free_bytes)
  Fs.free_bytes = 100
  expect desk.press("{each("", "v")}w").contains("Can't save ./county-1.plan: the disk is full")
  expect desk.warns() and Fs.files == files

  Fs.free_bytes = room
  expect desk.press("w").contains("1 trial in ./county-1.plan") and not desk.warns()
}

test "a save that was typed while the program was busy still says how it went" {
  var desk = Desk()
  desk.state.file = SaveFile { path: "missing/a" }
  expect desk.press("{each("", "v")}w").contains("Can't save")
  desk.session.advance(10s)  // This is the time that a trial took before the w was handled.
  expect desk.wait(notice_time - 100ms).contains("Can't save")
  expect not desk.wait(100ms).contains("Can't save")
}

test "a long path doesn't hide the file's name, or why it wasn't saved" {
  var desk = Desk()
  folder = each("long", "県").repeat(40)
  desk.state.file = SaveFile { path: "./{folder}/mine.plan" }
  (keys, first_row, only_row) = each(("", 20, 21), ("v", 22, 22))
  Fs.denied.push("county-1.plan")
  refused = desk.press("{keys}w").lines()[first_row]
  expect refused.starts_with("Can't save")
    and refused.contains("/mine.plan: no such file or folder")
  io.make_folders("./{folder}")
  saved = desk.press("w").lines()[only_row]
  expect saved.starts_with("Saved") and saved.trim().ends_with("/mine.plan")

  io.save("./{folder}/mine.plan", "my notes")
  Fs.denied.clear()
  lines = desk.press("w").lines()
  expect lines[first_row].contains("/mine.plan has changed")
  expect lines[first_row + 1].trim() == "Saved the plan and 0 trials in ./county-1.plan"
}

test "however a save fails or is cut off, the file has the whole old save or the whole new one" {
  set_time_limit(120s)
  var desk = Desk()
  if each(true, false) { desk.press("w") }
  old_save = Fs.files.get("county-1.plan").map(contents => Work.decode(contents))
  desk.add_trials([made_up_report()])
  new_save = Work { seed: 1, plan: desk.state.county.plan(), trials: desk.state.trials }

  changes = each(0..12)
  if each(true, false) { Fs.failing_changes = [changes] } else { Disk.power_loss_after = changes }
  shown = desk.press("w")
  is_saved = shown.contains("Saved the plan and 1 trial in ./county-1.plan")
  has_moved = shown.contains("Saved the plan and 1 trial in ./county-2.plan")
  expect desk.warns() == not (is_saved or has_moved)
  Disk.restart(each(0..10))

  found = Fs.files.get("county-1.plan").map(contents => Work.decode(contents))
  expect found == new_save or (found == old_save and not is_saved)
  elsewhere = Fs.files.get("county-2.plan").map(contents => Work.decode(contents))
  expect elsewhere == if has_moved { new_save } else { none }
  if changes == 0 { expect not is_saved }
  if changes == 11 { expect is_saved }
}

table FileName | text: Str {
  mine         | "mine"
  first        | "county-1.plan"
  second       | "county-2.plan"
}

// What another program may do to a file.
type Meddling = delete | empty | append | garble | touch | copy_from(FileName)

// What happens before one of two windows saves.
type Prelude = nothing | draw | start(FileName) | meddle(Meddling)
type Saves = List<(Bool, Prelude)> where it.size <= 12

fn meddle(name: Str, how: Meddling) {
  had = copy Fs.files.get(name) else []
  match how {
    :delete => io.remove("./{name}")
    :empty => io.save("./{name}", "")
    :append => io.save("./{name}", concat([had, "my notes"]))
    :garble => io.save("./{name}", had.map(byte => byte ^ 1))
    :touch => io.save("./{name}", had)
    :copy_from(other) => io.save("./{name}", Fs.files.get(other.text) else return)
  }
}

// The program, with the name that it should save under and what it last opened or saved there.
type Window { desk: Desk, name: Text = "", known: List<u8>? = none }

// Starts again with --file, unless that's refused.
fn Window.start(edit self, name: Str) {
  if Fs.files.has(name) {
    @desk.state = App.from_file("./{name}") catch _ { return }
  } else {
    @desk.state = App { ..App(sample.start(1)), file: SaveFile { path: "./{name}" } }
  }

  (@name, @known) = (name, Fs.files.get(name))
}

fn Window.save(edit self) {
  var files = copy Fs.files, number = 1
  while files.has("county-{number}.plan") { number += 1 }
  is_own = not files.has(@name) or files.get(@name) == @known
  name = if is_own { copy @name } else { "county-{number}.plan" }

  shown = @desk.press("w")
  expect shown.contains("Saved the plan and 0 trials in ./{name}") and not @desk.warns()
  expect shown.contains("has changed") == not is_own
  files[name] = io.read("./{name}")
  expect Fs.files == files and Work.decode(files[name]).plan == @desk.state.county.plan()
  (@name, @known) = (name, files[name])
}

// Saving it again gives other bytes, since they now include the target.
test "a file that an older version saved doesn't count as changed" {
  io.save("mine", before_targets)
  var window = Window { desk: Desk() }
  window.start("mine")
  expect window.desk.press("w").contains("Saved the plan and 1 trial in ./mine")
  expect Fs.files.keys() == ["mine"] and io.read("mine") != before_targets
}

test "whatever happens to the files, a save replaces only what its window opened or saved" (
  saves: Saves,
) {
  set_time_limit(120s)
  var windows = [Window { desk: Desk() }, Window { desk: Desk() }]
  for edit window in windows { window.start("mine") }
  for at, (is_second, prelude) in saves {
    edit window = windows[if is_second { 1 } else { 0 }]
    match prelude {
      :nothing => {}
      :draw => window.desk.state.county.set_ground(land.places[at], :water)
      :start(name) => window.start(name.text)
      :meddle(how) => meddle(window.name, how)
    }

    window.save()
  }
}

// Why plans/mine can't be written.
type Obstacle = no_folder | file_for_folder | folder_for_file | pipe | read_only | denied | bad_disk

fn obstruct(obstacle: Obstacle) {
  match obstacle {
    :no_folder => io.remove_tree("plans")
    :file_for_folder => {
      io.remove_tree("plans")
      io.save("plans", "my notes")
    }
    :folder_for_file => {
      io.remove("plans/mine")
      io.make_folders("plans/mine")
    }
    :pipe => {
      io.remove("plans/mine")
      file_details.make_pipe("plans/mine", 0o666)
    }
    :read_only => file_details.chmod("plans", 0o555)
    :denied => Fs.denied.push("plans/mine")
    :bad_disk => Fs.failing_changes = [0]
  }
}

test "whatever keeps a file from being written, the work is saved elsewhere if it can be" {
  var desk = Desk()
  io.make_folders("plans")
  desk.state.file = SaveFile { path: "plans/mine" }
  if each(true, false) { desk.press("w") }
  desk.add_trials([Report()])
  obstruct(each(Obstacle.all))
  can_go_elsewhere = each(true, false)
  if not can_go_elsewhere { Fs.denied.push("county-1.plan") }

  var files = copy Fs.files
  (keys, row) = each(("", 20), ("v", 22))
  lines = desk.press("{keys}w").lines()
  expect lines[row].starts_with("Can't save plans/mine: ") and not lines.join("").contains("…")
  if can_go_elsewhere {
    expect lines[row + 1].trim() == "Saved the plan and 1 trial in ./county-1.plan"
    files["county-1.plan"] = io.read("county-1.plan")
    expect Work.decode(files["county-1.plan"]).trials == desk.state.trials
  } else {
    expect lines[row + 1].trim() == "Can't save ./county-1.plan: access is denied"
  }

  expect Fs.files == files and desk.warns() == not can_go_elsewhere

  // The name only changes with a save that works.
  expect desk.state.file?.path.display()
    == if can_go_elsewhere { "./county-1.plan" } else { "plans/mine" }
}

test "the help has the keys for plans" {
  var desk = Desk()
  shown = desk.press("?")
  for words in ["w save the plan", "p on its report, see its plan", "b there, go back"] {
    expect has_words(shown, words)
  }
}

test "the hints and the help have the keys for the target, and nothing is cut off or says 10" {
  var desk = Desk()
  desk.press("ff" + each("<", ">").repeat(10))
  (keys, words) =
    each(("", "</> target"), ("\t", "</> target"), ("?", "< > lower, raise the target"))
  shown = desk.press(keys)
  expect has_words(shown, words) and not shown.contains("…") and not has_words(shown, "10")
}

// Keys and escape sequences.

// Opens each of the screens in turn, with a trial whose plan isn't today's.
fn any_screen() -> Desk {
  var desk = Desk()
  desk.state.county = small_county()
  desk.add_trials([Report()])
  desk.state.county.set_ground(Place(0, 1), :road)
  desk.press(
    each(
      "",
      "\t",
      "r",
      "c",
      "\tm",
      "\t\r",
      "v",
      "vo",
      "v{key.down}",
      "v{key.down}p",
      "v{key.down}b",
      "?",
      "q",
    )
  )
  desk
}

fn Desk.twin(self) -> Desk {
  var other = Desk()
  other.state = @state
  other
}

fn Desk.expect_same_as(edit self, edit other: Desk) {
  expect @press("") == other.press("") and @state.county.plan() == other.state.county.plan()
  expect @state.mode == other.state.mode and @state.cursor == other.state.cursor
}

test "no key is lost for coming straight after Esc" {
  set_time_limit(120s)
  var desk = any_screen(), escaped = desk.twin()
  escaped.press(key.escape)
  for event in escaped.session.active_events() {
    :key(:char(typed), _) = event else continue
    var at_once = desk.twin(), apart = desk.twin()
    at_once.press("{key.escape}{typed}f")
    io.remove("county-1.plan")
    for keys in [key.escape, "{typed}", "f"] { apart.press(keys) }
    at_once.expect_same_as(edit apart)
  }
}

test "an arrow that's split does no more than Esc" {
  var split = any_screen(), escaped = split.twin()
  split.press(key.escape)
  escaped.press(key.escape)
  split.press(each("[", "O") + each("A", "B", "C", "D"))
  split.expect_same_as(edit escaped)
}

// Asking for cover in vain.

const no_engines = "This station has no engines of its own"
const no_lender = "No other station could lend"

// The warning about cover that's on the screen, or nothing.
fn cover_warning(shown: Str) -> Text {
  expect not shown.contains("…")
  [no_engines, no_lender].filter(warning => shown.contains(warning)).join(" and ")
}

test "Ask for cover warns when it would do nothing" {
  set_time_limit(120s)
  to_cover = "\r{key.down.repeat(3)}"
  var desk = Desk()
  at_c = desk.press(" \t\t\t{to_cover}")
  expect at_c.contains("Ask for cover after 10 min") and cover_warning(at_c) == ""

  expect cover_warning(desk.press("\r\t\t{to_cover}")) == ""
  expect cover_warning(desk.press(key.right)) == no_lender
  expect cover_warning(desk.press(key.down)) == ""
    and cover_warning(desk.press(key.up)) == no_lender
  expect summary(desk.press("\rt")) == "Within 10 minutes: 2,900 112 108"

  desk.press("\r\t{to_cover}{key.down}{key.right}")
  at_a = desk.press("\r\t\t\t{to_cover}")
  expect at_a.contains("Ask for cover at once") and cover_warning(at_a) == ""
  expect summary(desk.press("\rt")) == "Within 10 minutes: 2,928 84 108"

  expect cover_warning(desk.press("\r{key.up}s{key.down.repeat(3)}")) == ""
  expect cover_warning(desk.press(key.right)) == no_engines
  expect cover_warning(desk.press("p")) == ""
}

type Housed = Int where 0 <= it <= 3

test "the warning goes by each station's engines and rule, whatever the engines are doing" (
  stations: [(Housed, Lending); 3],
  asks: Bool,
  minutes: u8,
) {
  var desk = Desk(), drawn = Land(), built = Fleet()
  for place in land.places[..100] { drawn.square(place).zone = :downtown }
  for at, (housed, lending) in stations {
    cover_delay: Size? = if asks { 0 } else { none }
    letter = built.open_station(Station { place: Place(10 * at, 0), lending, cover_delay })
    for _ in 0..housed { built.add_engine(:pumper, letter) }
  }

  desk.state.county = County(drawn, built, 1)
  desk.pass(minutes * clock.minute)
  has_lender = stations[1..].any(
    ((housed, lending)) => (lending is :keeps_none and housed >= 1)
      or (lending is :keeps_one and housed >= 2)
  )
  expected = if not asks {
    ""
  } else if stations[0].0 == 0 {
    no_engines
  } else if has_lender {
    ""
  } else {
    no_lender
  }

  expect cover_warning(desk.press("\t\r{key.down.repeat(3)}")) == expected
}
