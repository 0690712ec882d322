// A plain model of the whole county, which looks at every second in turn. It follows SPEC.md and
// NOTES.md, and borrows only the invented calls and the routes, which have tests of their own.
import ./calls { Call, CallKind, CallSource }
import ./clock { Seconds }
import ./engine { EngineKind }
import ./fleet { Fleet }
import ./land { Ground, Land, Place }
import ./response { Target, Verdict }
import ./roads { Roads, Trip }
import ./station { Lending, Station }

pub data Callout { alerted: Int, ends: Int, scene: Place }

// With no trip, it's parked at its post.
pub data Truck {
  number: Int,
  kind: EngineKind,
  home: Char,
  post: Char,
  trip: Trip? = none,
  callout: Callout? = none,
}

pub data Pending { call: Call, best_case: Int?, target: Int }

pub data Answer {
  call: Call,
  engine: Int,
  waiting: Int,
  turnout: Int,
  driving: Int,
  verdict: Verdict,
}

pub data Model {
  now: Int,
  map: Land,
  source: CallSource,
  stations: Map<Char, Station>,
  trucks: List<Truck>,
  target: Int = 10,  // in minutes
  pending: List<Pending> = [],
  answers: List<Answer> = [],
}

pub table duties(kind: EngineKind) -> [CallKind; 3] {
  :pumper => [:medical, :crash, :house_fire]
  :ladder => [:medical, :house_fire, :block_fire]
  :brush  => [:medical, :crash, :wildfire]
}

// Starts at `now`, with every engine at home and no earlier calls.
pub fn Model.new(map: Land, fleet: Fleet, seed: Int, now: Int) -> Model {
  var source = CallSource(seed)
  _ = source.next_by(now, Land())
  trucks = fleet.engines.map(each => Truck {
    number: each.number,
    kind: each.kind,
    home: each.home,
    post: each.home,
  })

  Model { now, map, source, stations: fleet.stations, trucks }
}

fn Model.station(self, letter: Char) -> Station { @stations.get(letter) else panic("it's open") }

fn Model.route(self, from: Place, to: Place, departs: Int) -> Trip {
  Roads(@map.grounds()).drives_to(to).trip_from(from, departs)
}

pub fn Model.place_of(self, truck: Truck) -> Place {
  if truck.trip is some(trip) { trip.place_at(@now) } else { @station(truck.post).place }
}

fn Model.turnout_of(self, truck: Truck) -> Int {
  if truck.trip is some(trip) { return max(trip.departs - @now, 0) }
  home = @station(truck.home)
  if home.is_staffed or truck.post != truck.home { return 60 }
  if 6 * 3600 <= @now % 86_400 < 18 * 3600 { home.day_turnout } else { home.night_turnout }
}

fn Model.trip_to(self, truck: Truck, to: Place) -> Trip {
  @route(@place_of(truck), to, @now + @turnout_of(truck))
}

// The position of the eligible engine that would arrive first.
fn Model.first_to(self, place: Place, is_eligible: fn(Truck) -> Bool) -> Int? {
  var arrivals = List<(Int, Int, Int)>()
  for at, truck in @trucks {
    if is_eligible(truck) {
      arrivals.push((@trip_to(truck, place).arrives, truck.number, at))
    }
  }

  (try arrivals.min()).2
}

fn Model.engine_for(self, kind: CallKind, place: Place) -> Int? {
  @first_to(place, truck => truck.callout is none and duties(truck.kind).has(kind))
}

// The response that a call would get now.
pub fn Model.response(self, kind: CallKind, place: Place) -> Int? {
  @trip_to(@trucks[try @engine_for(kind, place)], place).arrives - @now
}

pub fn Model.best_case(self, kind: CallKind, place: Place) -> Int? {
  trucks = @trucks.map(truck => Truck { ..truck, post: truck.home, trip: none, callout: none })
  Model { ..self, trucks }.response(kind, place)
}

// Returns false if no engine can go.
fn Model.answer(edit self, pending: Pending) -> Bool {
  call = pending.call
  at = @engine_for(call.kind, call.place) else return false
  trip = @trip_to(@trucks[at], call.place)
  verdict: Verdict = if trip.arrives - call.made <= 60 * pending.target {
    :on_time
  } else if pending.best_case is some(best) and best <= 60 * pending.target {
    :overlap
  } else {
    :distance
  }

  @answers.push(Answer {
    call,
    engine: @trucks[at].number,
    waiting: @now - call.made,
    turnout: trip.departs - @now,
    driving: trip.arrives - trip.departs,
    verdict,
  })

  callout = Callout { alerted: @now, ends: trip.arrives + call.work, scene: call.place }
  @trucks[at] = Truck { ..@trucks[at], post: @trucks[at].home, trip, callout }
  true
}

fn Model.send_to_station(edit self, at: Int, post: Char, trip: Trip) {
  @trucks[at] = Truck { ..@trucks[at], post, trip, callout: none }
  if trip.arrives == @now { @trucks[at].trip = none }
}

fn Model.shift(edit self, at: Int, post: Char) {
  @send_to_station(at, post, @trip_to(@trucks[at], @station(post).place))
}

// Whether a call has left the station empty, and it's one that asks for cover.
fn Model.needs_cover(self, letter: Char) -> Bool {
  @station(letter).cover_delay is not none
    and @trucks.any(truck => truck.home == letter and truck.callout is not none)
    and @trucks.all(
      truck => truck.home != letter or truck.callout is not none or truck.post != letter
    )
}

fn Model.is_owed_an_engine(self, letter: Char) -> Bool {
  delay = @station(letter).cover_delay else return false
  @needs_cover(letter) and @trucks.all(truck => match truck.callout {
    some(callout) => truck.home != letter or @now - callout.alerted >= delay
    none => truck.post != letter
  })
}

fn Model.can_spare(self, truck: Truck) -> Bool {
  staying = @trucks.count(
    other => other.number != truck.number
      and other.trip is none
      and other.home == truck.home
      and other.post == truck.home
  )
  lending = @station(truck.home).lending
  lending is :keeps_none or (lending is :keeps_one and staying > 0)
}

fn Model.is_due_home(self, truck: Truck) -> Bool {
  truck.post != truck.home and not (@needs_cover(truck.post) and @can_spare(truck))
}

// Answers the calls that can be answered, and then makes the standby moves.
fn Model.settle(edit self) {
  for each in replace(edit @pending, []) {
    if not @answer(each) { @pending.push(each) }
  }

  while @trucks.find_where(truck => @is_due_home(truck)) is some(at) {
    @shift(at, @trucks[at].home)
  }

  loop {
    var moves = 0
    for letter in @stations.keys().sorted() {
      if not @is_owed_an_engine(letter) { continue }
      spare = @first_to(
        @station(letter).place,
        truck => truck.trip is none and truck.post == truck.home and @can_spare(truck),
      )
      @shift(spare else continue, letter)
      moves += 1
    }

    if moves == 0 { return }
  }
}

pub fn Model.ring(edit self, call: Call) {
  @pending.push(Pending { call, best_case: @best_case(call.kind, call.place), target: @target })
  @pending.sort_by(each => (each.call.made, Int(each.call.kind)))
  @settle()
}

pub fn Model.advance_to(edit self, until: Int) {
  while @now < until {
    @now += 1
    for at, truck in copy @trucks {
      if truck.callout is some(callout) {
        if callout.ends > @now { continue }
        @send_to_station(at, truck.home, @route(callout.scene, @station(truck.home).place, @now))
      } else if truck.trip?.arrives == @now {
        @trucks[at].trip = none
      }
    }

    while @source.next_by(@now, @map) is some(call) { @ring(call) }
    @settle()
  }
}

// The planner's changes. A slot picks a station by its position, or an engine by its number less 1.

pub type Slot = Int where 0 <= it < 5
pub data Rules { cover_minutes: Slot?, lending: Lending, is_staffed: Bool, day: u8, night: u8 }

pub type Change =
  | set(Slot, Rules)
  | move(Slot, Place)
  | open(Place)
  | close(Slot)
  | add(Slot, EngineKind)
  | transfer(Slot, engine: Slot)
  | retire(engine: Slot)
  | draw(Place, Ground)
  | aim(Target)

pub fn Rules.station_at(self, place: Place) -> Station {
  Station {
    place,
    is_staffed: @is_staffed,
    day_turnout: 3 * Int(@day),
    night_turnout: @night,
    cover_delay: @cover_minutes.map(minutes => Seconds(minutes * 300)),
    lending: @lending,
  }
}

fn Model.has_station_at(self, place: Place) -> Bool {
  @stations.any((_, station) => station.place == place)
}

fn Truck.rehouse(edit self, home: Char) {
  (@home, @post) = (home, home)
  if @callout is none { @trip = none }
}

// Returns false if the change is refused. One that names no station does nothing.
fn Model.apply(edit self, change: Change) -> Bool {
  letters = @stations.keys().sorted()
  match change {
    :set(slot, rules) => if letters.get(slot) is some(letter) {
      @stations[letter] = rules.station_at(@station(letter).place)
    }
    :move(slot, place) => if letters.get(slot) is some(letter) and @station(letter).place != place {
      if @has_station_at(place) { return false }
      @stations[letter] = Station { ..@station(letter), place }
    }
    :open(place) => {
      if @has_station_at(place) { return false }
      letter = "ABCDEFGHI".char_list().first_where(each => not letters.has(each)) else return false
      @stations[letter] = Station { place, cover_delay: 0 }
    }
    :close(slot) => if letters.get(slot) is some(letter) {
      if @trucks.any(truck => truck.home == letter) { return false }
      _ = @stations.swap_remove(letter)
      for edit truck in @trucks {
        if truck.post == letter { truck.rehouse(truck.home) }
      }
    }
    :add(slot, kind) => if letters.get(slot) is some(letter) {
      var number = 1
      while @trucks.any(truck => truck.number == number) { number += 1 }
      if number > 9 { return false }
      @trucks.push(Truck { number, kind, home: letter, post: letter })
      @trucks.sort_by(truck => truck.number)
    }
    :transfer(slot, engine) => if letters.get(slot) is some(letter) {
      at = @trucks.find_where(truck => truck.number == engine + 1) else return false
      if @trucks[at].home != letter { @trucks[at].rehouse(letter) }
    }
    :retire(engine) => {
      at = @trucks.find_where(truck => truck.number == engine + 1) else return false
      if @trucks[at].callout is not none { return false }
      @trucks.remove(at)
    }
    :draw(place, ground) => @map.square(place).ground = ground
    :aim(target) => @target = target
  }

  true
}

pub fn Model.try_change(edit self, change: Change) -> Bool {
  is_made = @apply(change)
  @settle()
  is_made
}

fn is_same_engine(one: Truck, other: Truck) -> Bool {
  one.number == other.number and one.kind == other.kind
}

// Goes back to the plan that the model had earlier. If it's refused, returns the engine to name.
pub fn Model.go_back_to(edit self, earlier: Model) -> Int? {
  retiring = @trucks.filter(truck => not earlier.trucks.any(was => is_same_engine(truck, was)))
  busy = retiring.filter(truck => truck.callout is not none).map(truck => truck.number)
  if not busy.is_empty() { return busy.min() }

  @trucks.retain(truck => not retiring.has(truck))
  for was in earlier.trucks {
    if @trucks.find_where(truck => is_same_engine(truck, was)) is some(at) {
      if @trucks[at].home != was.home { @trucks[at].rehouse(was.home) }
    } else {
      @trucks.push(Truck { number: was.number, kind: was.kind, home: was.home, post: was.home })
    }
  }

  @trucks.sort_by(truck => truck.number)
  closing = @stations.keys().filter(letter => not earlier.stations.has(letter))
  for edit truck in @trucks {
    if closing.has(truck.post) { truck.rehouse(truck.home) }
  }

  (@stations, @map, @target) = (earlier.stations, earlier.map, earlier.target)
  @settle()
  none
}
