// Saving and opening, with the real main on a simulated machine.
import file_details
import io
import unix { Metadata }
import extra/tui
import server/scenarios {
  HostProcess, becomes_true, main_host, read_file_bytes, remove_file, run_command, start_command,
  write_file,
}
import ./main as covers
import ./report { Counts }
import ./sample
import ./testing/key
import ./testing/shown { summary }
import ./work { Work }

with scenarios

const ask_for_cover_at_b = key.panel_of('B') + key.to_cover + key.increase

fn on_a_machine(scene: fn()) { scenarios.run(covers.main, autostart: false, scene) }

fn screen_of(program: HostProcess) -> Text {
  var screen = tui.Pane.new(80, 24, 0)
  _ = screen.push(program.terminal_output().bytes)
  screen.frame(0).text()
}

// Types the keys, and returns the screen once it shows the text.
fn press(program: HostProcess, keys: Str, text: Str) -> ignorable Text {
  program.type_text(keys)
  _ = becomes_true(1s, () => screen_of(program).contains(text))
  expect screen_of(program).contains(text)
  screen_of(program)
}

fn start_paused(arguments: Str) -> HostProcess {
  program = start_command(arguments, has_terminal: true)
  press(program, key.pause, "Year 1, day 1 00:00 night   paused")
  program
}

// Quits, and returns whether that warned of unsaved work.
fn quit(program: HostProcess) -> ignorable Bool {
  has_warned = press(program, key.quit, "Quit?").contains("unsaved")
  program.type_text(key.quit)
  expect program.wait_for_exit(1s) == 0
  has_warned
}

// The open trial's report and its two maps.
fn pages(program: HostProcess) -> List<Text> {
  overlap = press(program, key.overlap_map, "Slow from overlap in trial")
  distance = press(program, key.distance_map, "Slow from distance in trial")
  [overlap, distance, press(program, key.escape, "Report on trial")]
}

fn file_names() -> List<Text> { main_host().edit_disk(disk => disk.files.keys().sorted()) }

fn work_in(name: Str) -> Work {
  Work.decode(read_file_bytes(name) else panic("{name} was saved"))
}

fn metadata_of(path: Path) -> Metadata {
  found = main_host().run_function(() => file_details.metadata(path, follow: false))
  found else panic("the file is there")
}

// Starts on plans/mine and runs a trial, and then the folder is removed.
fn start_and_lose_the_folder() -> HostProcess {
  main_host().run_function(() => io.make_folders("plans"))
  program = start_paused("--file plans/mine")
  press(program, key.run_trial, "Report on trial 1")
  main_host().run_function(() => io.remove("plans"))
  program
}

test "the plan and the trials are there again after quitting" {
  set_time_limit(120s)
  on_a_machine(() => {
    first = start_paused("--file a")
    expect summary(press(first, key.run_trial, "Report on trial 1"))
      == "Within 10 minutes: 2,900 112 108"
    press(first, key.leave + ask_for_cover_at_b, "Ask for cover at once")
    expect summary(press(first, key.leave + key.run_trial, "Report on trial 2"))
      == "Within 10 minutes: 2,905 107 108"
    press(first, key.leave + key.open_trial(1), "Report on trial 1")
    trial_1 = pages(first)
    press(first, key.next_report, "Report on trial 2")
    trial_2 = pages(first)
    press(first, key.quit, "You have unsaved work.")
    press(first, key.escape, "w save")
    expect read_file_bytes("a") is none
    press(first, key.save, "Saved the plan and 2 trials in a")
    expect not quit(first)

    second = start_paused("--file a")
    expect not press(second, key.quit, "Quit?").contains("unsaved")
    press(second, key.escape, "w save")
    press(second, key.panel_of('B'), "Ask for cover at once")
    press(second, key.leave + key.open_trial(1), "Report on trial 1")
    expect pages(second) == trial_1
    press(second, key.next_report, "Report on trial 2")
    expect pages(second) == trial_2
    expect summary(press(second, key.run_trial, "Report on trial 3"))
      == "Within 10 minutes: 2,905 107 108"
    expect summary(press(second, key.end_year, "Report on year 1:")) == "On time: 2,905 107 108"

    // Only w writes the file.
    saved = read_file_bytes("a")
    expect quit(second) and read_file_bytes("a") == saved and file_names() == ["a"]
  })
}

test "today's target and each trial's are there again after quitting" {
  set_time_limit(120s)
  on_a_machine(() => {
    first = start_paused("--file a")
    trial_at_8 = key.lower_target.repeat(2) + key.run_trial + key.leave
    press(
      first,
      trial_at_8 + key.raise_target.repeat(6) + key.save,
      "Saved the plan and 1 trial in a",
    )
    expect not quit(first)

    second = start_paused("--file a")
    expect screen_of(second).contains("within 14")
    expect summary(press(second, key.open_trial(1), "Within 8 minutes"))
      == "Within 8 minutes: 2,777 125 218"
    expect summary(press(second, key.run_trial, "Within 14 minutes"))
      == "Within 14 minutes: 3,028 18 74"
  })
}

test "keys that are typed behind Esc during a trial all act" {
  set_time_limit(120s)
  on_a_machine(() => {
    program = start_paused("")
    gap = each(0ms, 120ms)
    for typed in [
      key.run_trial,
      key.escape,
      key.lower_target,
      key.lower_target,
      key.save,
      key.run_trial,
    ] {
      program.type_text(typed)
      if gap > 0ms { scenarios.wait(gap) }
    }

    shown = press(program, "", "Report on trial 2")
    expect summary(shown) == "Within 8 minutes: 2,777 125 218"
    saved = work_in("county-1.plan")
    [only] = saved.trials else panic("one trial was saved")
    expect saved.plan.target == 8
    expect only.report.answered == Counts { on_time: 2900, overlap: 112, distance: 108 }
  })
}

test "a split arrow, [ and ] leave the target alone" {
  set_time_limit(120s)
  on_a_machine(() => {
    program = start_paused("")
    for keys in [key.escape, "[A", "[", "[", "]"] {
      program.type_text(keys)
      scenarios.wait(100ms)
      expect screen_of(program).contains("within 10")
    }

    expect summary(press(program, key.raise_target.repeat(4) + key.run_trial, "Within 14 minutes"))
      == "Within 14 minutes: 3,028 18 74"
  })
}

test "a save with no --file takes an unused name, and keeps the seed" {
  set_time_limit(120s)
  on_a_machine(() => {
    write_file("county-1.plan", "mine")
    first = start_paused("--seed 3")
    press(first, key.save.repeat(2), "county-2.plan")
    quit(first)
    expect file_names() == ["county-1.plan", "county-2.plan"]
    expect read_file_bytes("county-1.plan") == "mine".bytes

    second = start_paused("--file county-2.plan")
    expect summary(press(second, key.run_trial, "Report on trial 1"))
      == "Within 10 minutes: 3,049 127 122"
    press(second, key.save, "1 trial in county-2.plan")
    quit(second)
    expect file_names() == ["county-1.plan", "county-2.plan"]

    for option in ["--seed 3", "--seed 1", "--blank"] {
      refused = run_command("--file county-2.plan {option}")
      expect refused.exit_code == 2 and refused.stderr.contains("county-2.plan")
    }
  })
}

test "an opened county starts afresh, with every engine at home" {
  set_time_limit(120s)
  on_a_machine(() => {
    first = start_command("--file a", has_terminal: true)
    at_start = press(first, key.pause, "paused")
    press(first, key.end_year + key.leave + key.resume, "Year 2")
    expect becomes_true(60s, () => screen_of(first).contains(" at "))
    press(first, key.pause + key.save, "Saved")
    expect not quit(first)

    second = start_paused("--file a")
    expect screen_of(second) == at_start
    expect not press(second, key.open_report, "Report on year 1 so far: 0 calls").contains("year 2")
  })
}

test "--seed and --blank start a file that isn't there yet" {
  on_a_machine(() => {
    press(start_paused("--file a --blank --seed 7"), key.save, "Saved")
    expect work_in("a") == Work { seed: 7, plan: sample.blank(7).plan(), trials: [] }
  })
}

test "a file that can't be opened is refused by name, and left alone" {
  set_time_limit(120s)
  on_a_machine(() => {
    first = start_paused("--file a")
    two_trials = key.run_trial + key.leave + ask_for_cover_at_b + key.leave + key.run_trial
    press(first, two_trials + key.save, "2 trials in a")
    quit(first)
    whole = read_file_bytes("a") else panic("it was saved")
    for contents in [List<u8>(), copy "hello".bytes, copy whole[..whole.size / 2]] {
      write_file("broken.plan", contents)
      refused = run_command("--file broken.plan")
      expect refused.exit_code == 1 and refused.stderr.contains("can't open")
      expect refused.stderr.contains("broken.plan") and read_file_bytes("broken.plan") == contents
    }

    write_file("folder/a", whole)
    write_file("/dev/endless", whole)
    write_file("private.plan", whole)
    main_host().edit_disk(disk => disk.denied.push("private.plan"))
    for name in ["folder", "private.plan", "/dev/endless"] {
      refused = run_command("--file {name}")
      expect refused.exit_code == 1 and refused.stderr.contains("can't open \"{name}\"")
    }
  })
}

test "a save leaves another window's trials alone, and takes a name of its own" {
  set_time_limit(120s)
  on_a_machine(() => {
    first = start_paused("--file mine")
    press(first, key.run_trial + key.save, "Saved the plan and 1 trial in mine")
    second = start_paused("--file mine")
    press(second, key.run_trial.repeat(3) + key.save, "Saved the plan and 4 trials in mine")
    seconds_save = read_file_bytes("mine")

    shown = press(first, key.save, "Saved the plan and 1 trial in ./county-1.plan")
    expect shown.contains("mine has changed") and not shown.contains("…")
    expect work_in("county-1.plan").trials.size == 1 and read_file_bytes("mine") == seconds_save

    expect not press(first, key.run_trial + key.save, "2 trials in ./county-1.plan")
      .contains("has changed")
    expect work_in("county-1.plan").trials.size == 2 and not quit(first)

    press(second, key.run_trial + key.save, "Saved the plan and 5 trials in mine")
    expect work_in("mine").trials.size == 5 and file_names() == ["county-1.plan", "mine"]
  })
}

test "a save leaves a file that took its name alone, and writes a deleted one again" {
  on_a_machine(() => {
    program = start_paused("--file mine")
    write_file("mine", "my notes")
    write_file("county-1.plan", "other")
    shown = press(program, key.save, "Saved the plan and 0 trials in ./county-2.plan")
    expect shown.contains("mine has changed") and shown.contains("q quit")
    saved = work_in("county-2.plan")

    remove_file("county-2.plan")
    press(program, key.open_report, "Report on year 1")
    expect not press(program, key.save, "0 trials in ./county-2.plan").contains("has changed")
    expect file_names() == ["county-1.plan", "county-2.plan", "mine"]
    expect work_in("county-2.plan") == saved
    expect read_file_bytes("mine") == "my notes".bytes
    expect read_file_bytes("county-1.plan") == "other".bytes
  })
}

test "two windows that save at the same moment both keep their work" {
  set_time_limit(120s)
  on_a_machine(() => {
    if each(true, false) {
      write_file("mine", Work { seed: 1, plan: sample.start(1).plan(), trials: [] }.encode())
    }

    windows = [start_paused("--file mine"), start_paused("--file mine")]
    press(windows[0], key.build_station + key.leave, "station E")
    press(
      windows[1],
      key.build_station + key.leave + key.down + key.build_station + key.leave,
      "station F",
    )
    simulate(only: [:slow], () => {
      for window in windows { window.type_text(key.save) }
      scenarios.wait(1s)
    })

    expect becomes_true(60s, () => file_names() == ["county-1.plan", "mine"])
    expect file_names().map(name => work_in(name).plan.fleet.stations.size).sorted() == [5, 6]
  })
}

test "a --file whose folder doesn't exist is refused by name" {
  on_a_machine(() => {
    write_file("notes", "my notes")
    name = each("plans/mine", "plans/old/mine", "/plans/mine", "plans/", "notes/mine")
    refused = run_command("--file {name}{each("", " --blank")}")
    expect refused.exit_code == 1 and refused.stderr.contains("can't save \"{name}\"")
    expect file_names() == ["notes"] and not main_host().edit_disk(disk => disk.is_folder("plans"))
  })
}

test "a save into a folder that's gone says why, and takes an unused name" {
  set_time_limit(120s)
  on_a_machine(() => {
    first = start_and_lose_the_folder()
    shown = press(first, key.save, "Saved the plan and 1 trial in ./county-1.plan")
    expect shown.contains("Can't save plans/mine: no such file or folder")
    expect not shown.contains("…") and not quit(first) and file_names() == ["county-1.plan"]

    second = start_paused("--file county-1.plan")
    expect summary(press(second, key.open_trial(1), "Report on trial 1"))
      == "Within 10 minutes: 2,900 112 108"
  })
}

test "a save that can't go anywhere says why, and loses nothing" {
  set_time_limit(120s)
  on_a_machine(() => {
    program = start_and_lose_the_folder()
    main_host().edit_disk(disk => disk.denied.push("county-1.plan"))
    shown = press(program, key.save, "Can't save ./county-1.plan: access is denied")
    expect shown.contains("Can't save plans/mine: no such file or folder")
    expect shown.contains("Report on trial 1")
      and summary(shown) == "Within 10 minutes: 2,900 112 108"
    expect quit(program) and file_names().is_empty()
  })
}

test "a crash or a failing disk leaves the old save or the new one" {
  set_time_limit(120s)
  on_a_machine(() => {
    program = start_paused("--file a")
    press(program, key.save, "Saved")
    old_save = read_file_bytes("a")
    press(program, key.build_station + key.leave, "station E")
    simulate(() => {
      program.type_text(key.save)
      scenarios.wait(1s)
    })

    is_saved = screen_of(program).contains("Saved the plan and 0 trials in a")
    has_moved = screen_of(program).contains("Saved the plan and 0 trials in ./county-1.plan")
    scenarios.power_loss()
    found = read_file_bytes("a") else panic("the file is still there")
    expect Work.decode(found).plan.fleet.stations.has('E') or (found == old_save and not is_saved)
    if has_moved or read_file_bytes("county-1.plan") is not none {
      expect work_in("county-1.plan").plan.fleet.stations.has('E')
    }
  })
}

test "a save keeps its file's mode, and writes through a link" {
  set_time_limit(120s)
  on_a_machine(() => {
    // The simulated machine comes with this folder.
    expect main_host().run_function(() => io.list_names(".")) == ["data"]

    first = start_paused("--file mine")
    press(first, key.save, "Saved the plan and 0 trials in mine")
    main_host().run_function(() => file_details.chmod("mine", 0o600))
    press(first, key.run_trial + key.save, "Saved the plan and 1 trial in mine")
    expect metadata_of("mine").mode == 0o600

    main_host().run_function(() => file_details.make_symlink("mine", "link"))
    press(start_paused("--file link"), key.run_trial + key.save, "2 trials in link")
    expect metadata_of("link").kind is :link and work_in("mine").trials.size == 2
    expect main_host().run_function(() => io.list_names(".")) == ["data", "link", "mine"]
  })
}

test "Ctrl-C saves nothing, and a quick wqq keeps both the work and a file that took its name" {
  set_time_limit(120s)
  on_a_machine(() => {
    first = start_paused("--file mine")
    press(first, key.run_trial, "Report on trial 1")
    first.type_text(key.ctrl_c)
    expect first.wait_for_exit(1s) == 130 and file_names().is_empty()

    second = start_paused("--file mine")
    write_file("mine", "my notes")
    press(second, key.run_trial, "Report on trial 1")
    second.type_text(key.save + key.quit.repeat(2))
    expect second.wait_for_exit(1s) == 0 and read_file_bytes("mine") == "my notes".bytes
    expect work_in("county-1.plan").trials.size == 1
  })
}
