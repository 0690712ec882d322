import io
import system { FakeDisk }
import ../app { SaveFile }
import ../clock
import ../testing/counties { small_county }
import ../testing/desk { Desk }
import ../testing/key

with Fs, Disk, FileInfo, FileControl = FakeDisk.new()

test "the end of a year is announced" {
  var desk = Desk()
  desk.state.county = small_county()
  desk.state.county.advance_to(clock.year - 100)
  expect desk.watch_for("Year 2, day 1").contains("Year 1 is over.")
}

test "a notice waits while the terminal is too small" {
  var desk = Desk()
  shown = desk.press(key.close_station)
  expect shown.contains("There's no station here.")
  desk.resize((79, 24))
  desk.wait(8s)
  expect desk.resize((80, 24)) == shown
  expect not desk.wait(4s).contains("There's no station here.")
}

test "a save that was typed while the program was busy still says how it went" {
  var desk = Desk()
  desk.state.file = SaveFile { path: "missing/a" }
  expect desk.press(each("", key.open_report) + key.save).contains("Can't save")
  desk.session.advance(10s)  // This is the time that a trial took before the w was handled.
  expect desk.wait(4s - 100ms).contains("Can't save")
  expect not desk.wait(100ms).contains("Can't save")
}

test "a long path doesn't hide the file's name, or why it wasn't saved" {
  var desk = Desk()
  folder = each("long", "県").repeat(40)
  desk.state.file = SaveFile { path: "./{folder}/mine.plan" }
  (keys, first_row, only_row) = each(("", 20, 21), (key.open_report, 22, 22))
  Fs.denied.push("county-1.plan")
  refused = desk.press(keys + key.save).lines()[first_row]
  expect refused.starts_with("Can't save")
    and refused.contains("/mine.plan: no such file or folder")
  io.make_folders("./{folder}")
  saved = desk.press(key.save).lines()[only_row]
  expect saved.starts_with("Saved") and saved.trim().ends_with("/mine.plan")

  io.save("./{folder}/mine.plan", "my notes")
  Fs.denied.clear()
  lines = desk.press(key.save).lines()
  expect lines[first_row].contains("/mine.plan has changed")
  expect lines[first_row + 1].trim() == "Saved the plan and 0 trials in ./county-1.plan"
}

test "a notice stays for the pen, but not for Esc or another page" {
  var desk = Desk()
  expect desk.press(key.pause + key.save + key.draw_roads).contains("Saved")
  expect not desk.press(key.escape).contains("Saved")

  expect desk.press(key.open_report + key.save).contains("Saved")
  mapped = desk.press(key.overlap_map)
  expect mapped.contains("Slow from overlap in year 1") and not mapped.contains("Saved")
  shown = desk.press(key.leave)
  expect shown.contains("Report on year 1") and not shown.contains("Saved")
}
