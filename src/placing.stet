// Building, moving and closing stations, and transferring engines between them.
part of app

// Makes a change, or else tells the planner why it was refused. Returns whether it was made.
fn App.try_change(edit self, change: fn(edit Fleet) fails Refusal) -> ignorable Bool {
  @county.change_fleet(change) catch refusal {
    @notice = :refused(refusal)
    return false
  }

  @notice = none
  true
}

// If there's none, this tells the planner so.
fn App.station_here(edit self) -> Char? {
  letter = @county.fleet.letter_at(@cursor)
  @notice = if letter is none { :no_station } else { none }
  letter
}

pub fn App.go_to_next_station(edit self) {
  letters = @county.fleet.letters()
  current = @county.fleet.letter_at(@cursor)
  later = letters.first_where(letter => current is some(here) and letter > here)
  next = (later else letters.first()) else return
  @cursor = @county.fleet.station(next).place
}

pub fn App.build_station(edit self) {
  built = Station { place: @cursor }
  is_built = @try_change((edit fleet) => { _ = fleet.open_station(built) })
  if is_built { @open_settings() }
}

pub fn App.close_station(edit self) {
  letter = @station_here() else return
  @try_change((edit fleet) => fleet.close_station(letter))
}

pub fn App.transfer_engine(edit self, number: Int) {
  letter = @station_here() else return
  @try_change((edit fleet) => fleet.transfer_engine(number, letter))
}

pub fn App.pick_up_station(edit self) { @mode = :carrying(@station_here() else return, @cursor) }

// The station moves with the cursor, so the map shows what each site would cover. It stays behind
// while the cursor is on another station.
fn App.carry_station(edit self, letter: Char) -> ignorable Bool {
  claim if (old @county).nobody_waits_needlessly() {
    @county.nobody_waits_needlessly() and @county.has_responses_of(old @county)
  }

  moved = Station { ..@county.fleet.station(letter), place: @cursor }
  @try_change((edit fleet) => fleet.change_station(letter, moved))
}

pub fn App.put_down_station(edit self, letter: Char) {
  if @carry_station(letter) { @mode = :watching }
}
