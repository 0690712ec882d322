// What the reports say of calls that go unanswered.
import io
import system { FakeDisk }
import ../app { App }
import ../clock
import ../report { Report }
import ../sample
import ../testing/desk { Desk }
import ../testing/key
import ../testing/shown { has_words }

with Fs, Disk, FileInfo, FileControl = FakeDisk.new()

// The program wrote this before the list had a column for waiting calls. It has a trial of the
// sample, and one without brush engine 5.
const before_waiting: [u8] = embed "../before_waiting.plan"

fn number_in(word: Str) -> Int {
  word.replace(",", "").to_int() else panic("{word} is a number")
}

// The number that follows the words, if they're on the screen.
fn number_after(shown: Str, words: Str) -> Int? {
  number_in(try (try shown.cut_text(words).1).words().first())
}

test "retiring an engine doesn't seem to cure distance" {
  set_time_limit(120s)
  var desk = Desk()
  if each(true, false) {
    io.save("mine", before_waiting)
    desk.state = App.from_file("mine")
    desk.press(key.pause)
  } else {
    desk.press(key.pause + key.run_trial + key.leave)
    desk.press(key.panel_of('D') + key.to_first_engine + key.retire + key.leave)
    desk.press(key.run_trial + key.leave)
  }

  desk.state.cursor = desk.state.county.fleet.station('D').place
  for keys in ["", key.open_panel + key.add_brush + key.leave] {
    first = desk.press(keys + key.open_trial(1))
    expect has_words(first, "trial 1 10 92.9% 112 108 0")
    expect has_words(first, "trial 2 10 90.8% 131 54 101")
    expect not first.contains("No engine suits")
    for open_map in [key.overlap_map, key.distance_map] {
      expect not desk.press(open_map).contains("waiting")
    }

    expect has_words(desk.press(key.leave + key.next_report), "No engine suits wildfires.")
    for open_map in [key.overlap_map, key.distance_map] {
      expect desk.press(open_map).contains("leaves out 101 waiting calls.")
    }

    desk.press(key.leave.repeat(2))
  }

  expect desk.press("").contains("5 brush  D")
}

test "a trial's report names each kind of call that no engine of its plan suits" {
  (retired, kinds) = each(
    ("", ""),
    ("134", ""),
    ("2", "block fires"),
    ("25", "block fires or wildfires"),
    ("1345", "crashes or wildfires"),
    ("1234", "house fires or block fires"),
    ("12345", "medical calls, crashes, house fires, block fires or wildfires"),
  )
  var desk = Desk()
  for digit in retired.bytes {
    desk.state.county.change_fleet((edit fleet) => fleet.retire_engine(digit - '0'))
  }

  desk.add_trials([Report()])
  expect not desk.press(key.open_report).contains("No engine suits")
  desk.state.county = each(sample.start(1), sample.blank(1))
  expect desk.press(key.next_report).lines()[7].trim()
    == if kinds == "" { "" } else { "No engine suits {kinds}." }
}

test "a year's waiting calls are in its row until they're answered" {
  set_time_limit(120s)
  var desk = Desk()
  desk.press(key.pause + key.panel_of('A') + key.to_second_engine + key.retire + key.leave)
  expect has_words(desk.press(key.end_year), "year 1 82.3% 339 108 105")
  shown = desk.press(key.leave + key.open_panel + key.add_ladder + key.leave + key.end_year)
  expect has_words(shown, "year 1 82.3% 339 213 0") and has_words(shown, "year 2 91.7% 148 114 0")
}

test "the list and the maps account for every call, whichever engines there are" (
  seed: Int,
  retired: [Bool; 5],
  days: u8,
  is_trial: Bool,
) {
  set_time_limit(120s)
  var desk = Desk()
  desk.state.county = sample.start(seed)
  for at, is_retired in retired {
    if is_retired {
      desk.state.county.change_fleet((edit fleet) => fleet.retire_engine(at + 1))
    }
  }

  desk.pass((7 + days % 50) * clock.day)
  desk.add_trials([desk.state.county.years[0]])
  shown = desk.press(if is_trial { key.open_trial(1) } else { key.open_report })
  calls = number_after(shown.lines()[1], ": ") else panic("the title gives the calls")
  row = shown.lines()[9 + if is_trial { 1 } else { 0 }].words().list()
  [on_time, overlap, distance, waiting] = row.last_items(4) else panic("it has four figures")
  expect on_time.ends_with("%") and number_in(waiting) == desk.state.county.waiting.count()
  rest = calls - number_in(overlap) - number_in(distance) - number_in(waiting)
  expect on_time.trim_suffix("%").replace(".", "").to_int() == rest * 1000 / calls

  for (open_map, slow) in [(key.overlap_map, overlap), (key.distance_map, distance)] {
    mapped = desk.press(open_map)
    expect number_after(mapped, " 1: ") == number_in(slow)
    expect number_after(mapped, "leaves out ")
      == if waiting == "0" { none } else { number_in(waiting) }
  }
}
