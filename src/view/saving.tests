// Saving with w, and q's warning of unsaved work. ../files.tests saves through the real main.
import file_details
import io
import system { FakeDisk }
import ../app { App, SaveFile }
import ../clock
import ../report { Report, made_up_report }
import ../sample
import ../testing/desk { Desk }
import ../testing/key
import ../work { Work }

with Fs, Disk, FileInfo, FileControl = FakeDisk.new()

test "q asks before the plan is lost" {
  var desk = Desk()
  expect desk.press("").contains("q quit")
  desk.press(key.draw_roads + key.lower_pen)
  expect desk.press(key.quit + key.escape + key.quit).contains("You have unsaved work.")
    and not desk.session.has_quit()
  desk.press(key.quit)
  expect desk.session.has_quit()
}

test "q warns just when the plan or the trials differ" {
  (keys, is_different) = each(
    ("", false),
    (key.next_kind + key.faster + key.pause + key.up, false),
    (key.draw_roads + key.lower_pen, true),
    (key.draw_roads + key.lower_pen + key.field, false),
    (key.mark_calls + key.lower_pen, true),
    (key.build_station, true),
    (key.build_station + key.leave + key.close_station, false),
    (key.tab_to('A') + key.pick_up + key.up, false),  // q puts it back.
    (key.tab_to('A') + key.pick_up + key.up + key.put_down, true),
    (key.panel_of('A') + key.to_cover + key.increase, true),
    (key.panel_of('A') + key.to_cover + key.increase + key.decrease, false),
    (key.tab_to('A') + key.transfer_engine(3), true),
    (key.tab_to('A') + key.transfer_engine(3) + key.next_station + key.transfer_engine(3), false),
    (key.panel_of('A') + key.add_pumper, true),
    (key.raise_target, true),
    ("><", false),
    ("[", false),
    ("]", false),
    (key.run_trial, true),
    (key.end_year, false),
  )
  var desk = Desk()
  desk.pass(3 * clock.hour)
  desk.press(keys)
  expect desk.warns() == is_different and Fs.files.is_empty()
}

test "q compares with what was last saved" {
  var desk = Desk()
  desk.add_trials([Report()])
  desk.press(key.pave_square + key.save)
  expect not desk.warns()
  desk.press(key.open_trial(1) + key.go_back + key.confirm)
  expect desk.warns()
  desk.press(key.draw_roads + key.lower_pen)
  expect not desk.warns()
}

test "w saves from the map or a report, and names the file" {
  var desk = Desk()
  desk.state = App(sample.start(7))
  desk.add_trials([made_up_report()])
  desk.press(key.pave_square)
  expect desk.press(each("", key.tab_to('A'), key.open_report, key.open_trial(1)))
    .contains("w save")
  shown = desk.press(key.save)
  expect shown.contains("Saved the plan and 1 trial in ./county-1.plan") and not shown.contains("…")
  expect Work.decode(io.read("county-1.plan"))
    == Work { seed: 7, plan: desk.state.county.plan(), trials: desk.state.trials }
}

test "the first save takes the first unused name, and later saves keep it" {
  for name in ["county-1.plan", "county-2.plan/notes", "county-4.plan"] { Fs.files[name] = ['x'] }
  var desk = Desk()
  expect desk.press(key.save).contains("in ./county-3.plan")
  io.remove("county-1.plan")
  expect desk.press(key.pave_square + key.save).contains("in ./county-3.plan")
  expect Fs.files.keys().sorted() == ["county-2.plan/notes", "county-3.plan", "county-4.plan"]
  expect Work.decode(io.read("county-3.plan")).plan == desk.state.county.plan()
  expect io.read("county-4.plan") == ['x']
}

test "a save that fails says why, and can be tried again" {
  var desk = Desk()
  if each(true, false) { desk.press(key.save) }
  desk.add_trials([Report()])
  (files, room) = (Fs.files, Fs.free_bytes)
  Fs.free_bytes = 100
  expect desk.press(each("", key.open_report) + key.save)
    .contains("Can't save ./county-1.plan: the disk is full")
  expect desk.warns() and Fs.files == files

  Fs.free_bytes = room
  expect desk.press(key.save).contains("1 trial in ./county-1.plan") and not desk.warns()
}

test "however a save fails or is cut off, the file has the whole old save or the whole new one" {
  set_time_limit(120s)
  var desk = Desk()
  if each(true, false) { desk.press(key.save) }
  old_save = Fs.files.get("county-1.plan").map(contents => Work.decode(contents))
  desk.add_trials([made_up_report()])
  new_save = Work { seed: 1, plan: desk.state.county.plan(), trials: desk.state.trials }

  changes = each(0..12)
  if each(true, false) { Fs.failing_changes = [changes] } else { Disk.power_loss_after = changes }
  shown = desk.press(key.save)
  is_saved = shown.contains("Saved the plan and 1 trial in ./county-1.plan")
  has_moved = shown.contains("Saved the plan and 1 trial in ./county-2.plan")
  expect desk.warns() == not (is_saved or has_moved)
  Disk.restart(each(0..10))

  found = Fs.files.get("county-1.plan").map(contents => Work.decode(contents))
  expect found == new_save or (found == old_save and not is_saved)
  elsewhere = Fs.files.get("county-2.plan").map(contents => Work.decode(contents))
  expect elsewhere == if has_moved { new_save } else { none }
  if changes == 0 { expect not is_saved }
  if changes == 11 { expect is_saved }
}

// Why plans/mine can't be written.
type Obstacle = no_folder | file_for_folder | folder_for_file | pipe | read_only | denied | bad_disk

fn obstruct(obstacle: Obstacle) {
  match obstacle {
    :no_folder => io.remove_tree("plans")
    :file_for_folder => {
      io.remove_tree("plans")
      io.save("plans", "my notes")
    }
    :folder_for_file => {
      io.remove("plans/mine")
      io.make_folders("plans/mine")
    }
    :pipe => {
      io.remove("plans/mine")
      file_details.make_pipe("plans/mine", 0o666)
    }
    :read_only => file_details.chmod("plans", 0o555)
    :denied => Fs.denied.push("plans/mine")
    :bad_disk => Fs.failing_changes = [0]
  }
}

test "whatever keeps a file from being written, the work is saved elsewhere if it can be" {
  var desk = Desk()
  io.make_folders("plans")
  desk.state.file = SaveFile { path: "plans/mine" }
  if each(true, false) { desk.press(key.save) }
  desk.add_trials([Report()])
  obstruct(each(Obstacle.all))
  can_go_elsewhere = each(true, false)
  if not can_go_elsewhere { Fs.denied.push("county-1.plan") }

  var files = copy Fs.files
  (keys, row) = each(("", 20), (key.open_report, 22))
  lines = desk.press(keys + key.save).lines()
  expect lines[row].starts_with("Can't save plans/mine: ") and not lines.join("").contains("…")
  if can_go_elsewhere {
    expect lines[row + 1].trim() == "Saved the plan and 1 trial in ./county-1.plan"
    files["county-1.plan"] = io.read("county-1.plan")
    expect Work.decode(files["county-1.plan"]).trials == desk.state.trials
  } else {
    expect lines[row + 1].trim() == "Can't save ./county-1.plan: access is denied"
  }

  expect Fs.files == files and desk.warns() == not can_go_elsewhere

  // The name only changes with a save that works.
  expect desk.state.file?.path.display()
    == if can_go_elsewhere { "./county-1.plan" } else { "plans/mine" }
}
