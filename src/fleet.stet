// The county's stations and engines, and the changes that the planner can make to them.
part comparing, dispatch, restoring, standby

import ./calls { Call, CallKind }
import ./clock { Seconds }
import ./engine { Engine, EngineKind, suits }
import ./land { Place }
import ./response { Response, Ticket }
import ./roads { Drives, Roads }
import ./station { Station, staffed_turnout }

const station_letters: List<Char> = "ABCDEFGHI".char_list()
pub const engine_numbers = [1, 2, 3, 4, 5, 6, 7, 8, 9]

pub table Refusal   | message: Str {
  occupied          | "There's a station there already."
  too_many_stations | "The county can have nine stations at most."
  too_many_engines  | "The county can have nine engines at most."
  has_engines       | "Move or retire this station's engines first."
  no_such_engine    | "There's no engine with that number."
  on_call           | "That engine is on a call. It can retire once it's free."
}

pub type Fleet {
  pub readonly stations: Map<Char, Station> = Map(),
  pub readonly engines: List<Engine> = [],
}
  // The engines are in order of their numbers, and no two share one.
  claim every later in 0..@engines.size {
    every earlier in 0..later { @engines[earlier].number < @engines[later].number }
  }

pub fn Fleet.new() -> Fleet { Fleet {} }

// Returns none unless the planner could have built these.
pub fn Fleet.of(take stations: Map<Char, Station>, take engines: List<Engine>) -> Fleet? {
  has_possible_stations = stations.all(
    (letter, station) => station_letters.has(letter) and station.is_possible()
  ) and Set.of(stations.map((_, station) => station.place)).size == stations.size
  has_possible_engines = engines.all(
    engine => engine_numbers.has(engine.number) and stations.has(engine.home)
  ) and is_in_order(engines)
  if has_possible_stations and has_possible_engines { Fleet { stations, engines } } else { none }
}

fn is_in_order(engines: [Engine]) -> Bool {
  for later, engine in engines {
    if engines[..later].any(earlier => earlier.number >= engine.number) { return false }
  }

  true
}

// The same stations and engines, with every engine idle at home.
pub fn Fleet.at_rest(self) -> Fleet {
  claim identical(result.stations, @stations) and result.engines.size == @engines.size
  claim every at, engine in @engines {
    rested = result.engines[at]
    (rested.number, rested.kind, rested.home) == (engine.number, engine.kind, engine.home)
      and rested.post == engine.home
      and rested.duty is :parked
  }

  Fleet { ..self, engines: @engines.map(engine => Engine(engine.number, engine.kind, engine.home)) }
}

pub fn Fleet.letters(self) -> List<Char> { @stations.keys().sorted() }

pub fn Fleet.station(self, letter: Char) -> Station {
  @stations.get(letter) else panic("only open stations are named")
}

pub fn Fleet.engines_of(self, letter: Char) -> List<Engine> {
  @engines.filter(engine => engine.home == letter)
}

pub fn Fleet.letter_at(self, place: Place) -> Char? {
  for letter, station in @stations {
    if station.place == place { return letter }
  }

  none
}

pub fn Fleet.open_station(edit self, station: Station) -> Char {
  if @letter_at(station.place) is not none { fail Refusal.occupied }
  letter =
    station_letters.first_where(each => not @stations.has(each)) else fail Refusal.too_many_stations
  @stations[letter] = station
  letter
}

// Moves a station, with the engines that are parked in it, or changes its settings.
pub fn Fleet.change_station(edit self, letter: Char, station: Station) {
  require @stations.has(letter)

  if @letter_at(station.place) is some(other) and other != letter { fail Refusal.occupied }
  @stations[letter] = station
}

pub fn Fleet.close_station(edit self, letter: Char) {
  claim @has_same_calls_as(old self)

  if @engines.any(engine => engine.home == letter) { fail Refusal.has_engines }
  @stations.retain((each, _) => each != letter)
  for edit engine in @engines {
    if engine.post == letter { engine.rehouse(engine.home) }
  }
}

pub fn Fleet.add_engine(edit self, kind: EngineKind, home: Char) {
  require @stations.has(home)
  claim @keeps_every_call_of(old self)

  number = engine_numbers.first_where(each => @engines.all(engine => engine.number != each))
    else fail Refusal.too_many_engines
  at = @engines.find_where(engine => engine.number > number) else @engines.size
  @engines.insert(at, Engine(number, kind, home))
}

fn Fleet.position_of(self, number: Int) -> Size {
  @engines.find_where(engine => engine.number == number) else fail Refusal.no_such_engine
}

pub fn Fleet.transfer_engine(edit self, number: Int, home: Char) {
  require @stations.has(home)
  claim @has_same_calls_as(old self)

  at = @position_of(number)
  if @engines[at].home != home { @engines[at].rehouse(home) }
}

pub fn Fleet.retire_engine(edit self, number: Int) {
  // No call loses its engine.
  claim every engine in old @engines { engine.is_free() or @engines.has(engine) }

  at = @position_of(number)
  if not @engines[at].is_free() { fail Refusal.on_call }
  @engines.remove(at)
}
