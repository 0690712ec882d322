// Changing one station's crew, standby rules and engines.
part of app

const turnout_step = 30
const cover_delay_step = 5 * clock.minute

pub type Setting = crew | day_turnout | night_turnout | cover_delay | lending

// A row of a station's panel.
pub type Entry = setting(Setting) | engine(number: Int)

pub fn App.entries(self, letter: Char) -> List<Entry> {
  housed = @county.fleet.engines_of(letter)
  Setting.all.map(setting => Entry.setting(setting))
    + housed.map(engine => Entry.engine(engine.number))
}

// A turnout stops at zero, and one step below no delay is never asking for cover.
fn adjusted(before: Station, setting: Setting, steps: Int) -> Station {
  var after = before
  match setting {
    :crew => after.is_staffed = not before.is_staffed
    :day_turnout => after.day_turnout = max(before.day_turnout + steps * turnout_step, 0)
    :night_turnout => after.night_turnout = max(before.night_turnout + steps * turnout_step, 0)
    :cover_delay => {
      current: Int = before.cover_delay else -cover_delay_step
      after.cover_delay = Seconds.of(current + steps * cover_delay_step)
    }
    :lending => after.lending = stepped(Lending.all, before.lending, steps)
  }

  after
}

pub fn App.open_settings(edit self) {
  @mode = :adjusting(@station_here() else return, :setting(:crew))
}

pub fn App.select_entry(edit self, letter: Char, current: Entry, steps: Int) {
  @mode = :adjusting(letter, stepped(@entries(letter), current, steps))
}

pub fn App.adjust(edit self, letter: Char, setting: Setting, steps: Int) {
  before = @county.fleet.station(letter)
  if before.is_staffed and setting is :day_turnout | :night_turnout {
    @notice = :fixed_turnout
    return
  }

  @try_change((edit fleet) => fleet.change_station(letter, adjusted(before, setting, steps)))
}

pub fn App.add_engine(edit self, letter: Char, kind: EngineKind) {
  @try_change((edit fleet) => fleet.add_engine(kind, letter))
}

pub fn App.retire_engine(edit self, letter: Char, number: Int) {
  above = stepped(@entries(letter), :engine(number), -1)
  if @try_change((edit fleet) => fleet.retire_engine(number)) { @mode = :adjusting(letter, above) }
}
