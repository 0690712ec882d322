import random
import ./coverage { Coverage, Reach }
import ./engine { Engine, EngineKind }
import ./fleet { BusyEngine }
import ./model { Answer, Change, Model, Rules, Slot, duties }
import ./report { Counts }
import ./sample
import ./station { Lending, Station }
import ./testing/counties { expect_same_county }

fn County.ring(edit self, kind: CallKind, place: Place, work: Seconds = 600) {
  @receive(Call { kind, place, made: @now, work })
  @assign_engines()
}

fn one_pumper(seed: Int = 1) -> County {
  var built = Fleet()
  built.add_engine(:pumper, built.open_station(Station { place: Place(0, 0), is_staffed: true }))
  County(Land(), built, seed)
}

fn County.mark_a_village(edit self) {
  @set_ground(Place(1, 0), :road)
  for column in 2..5 { @set_zone(Place(column, 0), :homes) }
}

test "waiting calls go oldest first, and one that no engine suits holds nobody up" {
  var county = one_pumper()
  for kind in [CallKind.medical, :wildfire, :house_fire, :medical] {
    county.ring(kind, Place(0, 0))
    county.advance_to(county.now + 10)
  }

  county.advance_to(clock.day)
  expect county.recent.map(((_, sent)) => (sent.ticket.call.kind, sent.waiting, sent.verdict()))
    == [
      (:medical, 2 * 660 - 30, :overlap),
      (:house_fire, 660 - 20, :overlap),
      (:medical, 0, :on_time),
    ]
  expect county.waiting.count() == 1

  // No other call was to blame for this one's wait.
  county.change_fleet((edit built) => built.add_engine(:brush, 'A'))
  expect county.waiting.count() == 0 and county.recent[0].1.verdict() is :distance
}

test "a call that waits into the new year counts in the old one" {
  var county = one_pumper()
  county.advance_to(clock.year - 1)
  for _ in 0..2 { county.ring(:medical, Place(0, 0)) }
  county.advance_to(clock.year)
  expect county.years.map(year => (year.calls, year.still_waiting)) == [(2, 1), (0, 0)]
  county.advance_to(clock.year + clock.hour)
  expect county.years.map(year => year.answered.total()) == [2, 0]
}

test "a new road speeds up the next drive, and not one that's under way" {
  var county = one_pumper()
  county.ring(:medical, Place(2, 0))
  county.set_ground(Place(1, 0), :highway)
  expect county.fleet.next_change(0) == 60 + 360 + 600
  county.advance_to(clock.day)
  county.ring(:medical, Place(2, 0))
  expect county.recent.map(((_, sent)) => sent.driving) == [210, 360]
}

test "the speed at which it's watched changes nothing" (seed: Int, step: u8) {
  var at_once = sample.start(seed), in_steps = sample.start(seed)
  while in_steps.now < 2 * clock.day { in_steps.advance_to(in_steps.now + 10 + step) }
  at_once.advance_to(in_steps.now)
  expect at_once.years == in_steps.years and at_once.recent == in_steps.recent
  expect at_once.fleet == in_steps.fleet
}

test "a trial is the year 1 that today's plan would have had, whatever the seed" (seed: Int) {
  set_time_limit(120s)
  var changed_early = one_pumper(seed), changed_late = one_pumper(seed)
  changed_early.mark_a_village()
  changed_early.advance_to(clock.year)

  // The trial starts afresh, though the engine is out and another call is waiting for it.
  changed_late.advance_to(clock.day)
  changed_late.mark_a_village()
  for _ in 0..2 { changed_late.ring(:medical, Place(9, 9), clock.year) }
  expect changed_late.trial() == changed_early.years[0]
}

test "a trial puts an engine that's on standby back at its own station" {
  var county = sample.start(1)
  while not county.fleet.engines.any(engine => engine.is_on_standby()) {
    county.advance_to(county.now + clock.minute)
  }

  expect county.trial() == sample.start(1).trial()
}

test "coverage foretells the response that a call gets" (
  seed: Int,
  time: u16,
  kind: CallKind,
  place: Place,
  target: Target,
) {
  var county = sample.start(seed)
  county.advance_to(time)
  county.set_target(target)

  // These use up every engine.
  for _ in 0..6 {
    foretold = Coverage(county, kind).at(place)
    county.ring(kind, place, clock.day)
    if county.waiting.queue(kind).last() is some(ticket) {
      expect foretold == Reach { seconds: none, best_case: ticket.best_case }
    } else {
      sent = county.recent[0].1
      expect foretold == Reach { seconds: sent.seconds(), best_case: sent.ticket.best_case }
      expect foretold.verdict(target) == sent.verdict()
    }

    county.advance_to(county.now + 400)
  }
}

// A model of dispatch on one straight road. Unlike model.tests, it works out its own drives.

type Milepost = Int where 0 <= it < 8
data Posting { kind: EngineKind, turnout: u8 }
type Postings = List<Posting> where it.size <= 4
data Ring { after: u8, kind: CallKind, at: Milepost, work: u8 }
type Rings = List<Ring> where it.size <= 12

data ModelEngine { posting: Posting, home: Int, scene: Int, free_at: Int = 0 }

// The engine's number, and the seconds of waiting, turnout and driving.
type Outcome = (Int, Int, Int, Int)

fn ModelEngine.turnout_and_drive(self, to: Int, now: Int) -> (Int, Int) {
  (driven, way_home) = ((now - @free_at) / 48, @home - @scene)
  if driven >= way_home.abs() { return (@posting.turnout, (to - @home).abs() * 48) }
  (0, (to - (@scene + driven * way_home.sign())).abs() * 48)
}

fn model_outcomes(postings: Postings, made: [Call]) -> List<Outcome> {
  var engines = List.filled_by(postings.size, at => ModelEngine {
    posting: postings[at],
    home: 2 * at,
    scene: 2 * at,
  })

  var left = made.filter(call => postings.any(posting => duties(posting.kind).has(call.kind)))
  var outcomes = List<Outcome>(), now = 0
  while not left.is_empty() {
    left.retain(call => {
      if call.made > now { return true }
      var offers = List<(Int, Int, Int, Int)>()
      for at, engine in engines {
        if engine.free_at > now or not duties(engine.posting.kind).has(call.kind) { continue }
        (turnout, drive) = engine.turnout_and_drive(call.place.column, now)
        offers.push((turnout + drive, at, turnout, drive))
      }

      (total, at, turnout, drive) = offers.min() else return true
      (engines[at].scene, engines[at].free_at) = (call.place.column, now + total + call.work)
      outcomes.push((at + 1, now - call.made, turnout, drive))
      false
    })

    now += 1
  }

  outcomes
}

test "dispatch agrees with a plain model" (postings: Postings, rings: Rings) {
  var map = Land(), built = Fleet(), made = List<Call>()
  for column in 0..8 { map.square(Place(column, 0)).ground = :road }
  for at, posting in postings {
    home = Station { place: Place(2 * at, 0), night_turnout: posting.turnout }
    built.add_engine(posting.kind, built.open_station(home))
  }

  var county = County(map, built, 1)
  for ring in rings {
    county.advance_to(county.now + 1 + ring.after)
    call = Call {
      kind: ring.kind,
      place: Place(ring.at, 0),
      made: county.now,
      work: 1 + Int(ring.work),
    }

    county.ring(call.kind, call.place, call.work)
    made.push(call)
  }

  county.advance_to(clock.day)
  outcomes = county.recent.map(
    ((number, sent)) => (number, Int(sent.waiting), Int(sent.turnout), Int(sent.driving))
  )
  expect outcomes.reversed() == model_outcomes(postings, made)
  expect county.waiting.count() == made.size - outcomes.size
}

// The rules, checked in a busy county while the planner keeps changing it.

type Changes = List<Change> where it.size <= 16

fn Fleet.apply(edit self, change: Change) {
  letters = @letters()
  match change {
    :set(slot, rules) => if letters.get(slot) is some(letter) {
      @change_station(letter, rules.station_at(@station(letter).place))
    }
    :move(slot, place) => if letters.get(slot) is some(letter) {
      @change_station(letter, Station { ..@station(letter), place })
    }
    :open(place) => _ = @open_station(Station { place, cover_delay: 0 })
    :close(slot) => @close_station(letters.get(slot) else return)
    :add(slot, kind) => @add_engine(kind, letters.get(slot) else return)
    :transfer(slot, engine) => @transfer_engine(engine + 1, letters.get(slot) else return)
    :retire(engine) => @retire_engine(engine + 1)
    :draw(_, _) | :aim(_) => {}
  }
}

// Returns false if the change is refused.
fn County.try_change(edit self, change: Change) -> Bool {
  if change is :draw(place, ground) { @set_ground(place, ground) }
  if change is :aim(target) { @set_target(target) }
  @change_fleet((edit built) => built.apply(change)) catch _ { return false }
  true
}

// The sample, with a call about every half hour.
fn busy_county(seed: Int, rules: [Rules; 4], start: Seconds = 0) -> County {
  var county = County(Land(), sample.start(seed).fleet, seed)
  county.advance_to(start)
  county.map = sample.map()
  county.roads = Roads(county.map.grounds())
  for place in land.places {
    if county.map.square(place).ground.is_paved() { county.set_zone(place, :downtown) }
  }

  for slot, each in rules {
    county.change_fleet((edit built) => built.apply(:set(slot, each)))
  }

  county
}

fn County.expect_rules(self, earlier: [Engine]) {
  engines = @fleet.engines
  for was in earlier {
    if was.duty is :on_call(job) and job.ends > @now {
      expect engines.any(engine => engine.number == was.number and engine.duty == was.duty)
    }
  }

  free = engines.filter(engine => engine.duty is not :on_call(_))
  for engine in free {
    expect duties(engine.kind).all(kind => @waiting.queue(kind).is_empty())
    if engine.post == engine.home { continue }

    // It's the only engine at a station that asked for one, and its own station can spare it.
    expect free.count(other => other.post == engine.post) == 1
    expect @fleet.station(engine.post).cover_delay is not none
    lending = @fleet.station(engine.home).lending
    has_one_left = free.any(
      other => other.home == engine.home
        and other.post == engine.home
        and @fleet.place_of(other, @now) == @fleet.station(engine.home).place
    )
    expect lending is :keeps_none or (lending is :keeps_one and has_one_left)
  }
}

test "the rules hold while the plan changes" (seed: Int, rules: [Rules; 4], changes: Changes) {
  var county = busy_county(seed, rules)
  for change in changes {
    var earlier = county.fleet.engines
    county.advance_to(county.now + 20 * clock.minute)
    county.expect_rules(earlier)

    earlier = county.fleet.engines
    if not county.try_change(change) { expect county.fleet.engines == earlier }
    county.expect_rules(earlier)
  }

  // Once the calls stop, every engine ends up at home.
  for place in land.places { county.set_zone(place, none) }
  county.advance_to(county.now + 10 * clock.day)
  expect county.fleet == county.fleet.at_rest()
}

test "standby moves don't depend on the speed either" (seed: Int, rules: [Rules; 4]) {
  var at_once = busy_county(seed, rules), in_steps = busy_county(seed, rules)
  while in_steps.now < 12 * clock.hour { in_steps.advance_to(in_steps.now + 45) }
  at_once.advance_to(in_steps.now)
  expect at_once.recent == in_steps.recent and at_once.fleet == in_steps.fleet
}

test "a call that has the county to itself is never blamed on overlap" (
  changes: Changes,
  kind: CallKind,
  place: Place,
  time: u16,
) {
  var county = County(Land(), sample.start(1).fleet, 1)
  county.advance_to(time)
  for change in changes {
    county.change_fleet((edit built) => built.apply(change)) catch _ {}
  }

  county.ring(kind, place)
  for (_, sent) in county.recent { expect sent.ticket.best_case == sent.seconds() }
  expect county.years[0].answered.overlap == 0
}

// The busy county beside the model of model.tests.

// Each run starts an hour before one of these.
table Turn | time: Seconds {
  dawn     | 6 * clock.hour
  dusk     | 18 * clock.hour
  new_year | clock.year
}

// Waits and work are whole multiples of 30 seconds, so that things often happen in the same second.
type Step =
  | wait(u8)
  | ring(CallKind, Place, work: u8)
  | change(Change)
  | look(CallKind, Place)
  | go_back(changes_ago: u8)

type Steps = List<Step> where it.size <= 24

fn tally(answers: [Answer]) -> Counts {
  Counts {
    on_time: answers.count(answer => answer.verdict is :on_time),
    overlap: answers.count(answer => answer.verdict is :overlap),
    distance: answers.count(answer => answer.verdict is :distance),
  }
}

fn County.expect_fleet_of(self, plain: Model) {
  expect @fleet.stations == plain.stations
  expect @fleet.engines.map(each => (each.number, each.kind, each.home, each.post))
    == plain.trucks.map(each => (each.number, each.kind, each.home, each.post))
  expect @fleet.engines.map(each => (each.is_free(), @fleet.place_of(each, @now)))
    == plain.trucks.map(each => (each.callout is none, plain.place_of(each)))
}

fn County.expect_answers_of(self, plain: Model) {
  answers = @recent.map(((engine, sent)) => Answer {
    call: sent.ticket.call,
    engine,
    waiting: sent.waiting,
    turnout: sent.turnout,
    driving: sent.driving,
    verdict: sent.verdict(),
  })

  expect answers.reversed() == plain.answers.last_items(30)
}

fn County.expect_reports_of(self, plain: Model) {
  expect @years.size == plain.now / clock.year + 1
  for at, year in @years {
    answers = plain.answers.filter(answer => answer.call.made / clock.year == at)
    expect year.still_waiting == plain.pending.count(each => each.call.made / clock.year == at)
    expect year.answered == tally(answers)
    expect year.by_day == tally(answers.filter(answer => 6 <= answer.call.made / 3600 % 24 < 18))
    expect year.by_day.total() + year.by_night.total() == answers.size
    for kind in CallKind.all {
      expect year.of_kind(kind) == tally(answers.filter(answer => answer.call.kind == kind))
    }
  }
}

// If it's refused, returns the engine that's named.
fn County.try_going_back(edit self, wanted: Plan) -> Int? {
  @go_back_to(wanted) catch busy { return busy.number }
  none
}

fn expect_agreement(seed: Int, rules: [Rules; 4], turn: Turn, steps: [Step]) {
  var county = busy_county(seed, rules, turn.time - clock.hour)
  var plain = Model(county.map, county.fleet, seed, county.now)
  var history: List<(Plan, Model)> = [(county.plan(), plain)]
  for step in steps + List.filled(6, Step.wait(40)) {
    earlier = county.fleet.engines
    match step {
      :wait(length) => {
        county.advance_to(county.now + 30 * Int(length))
        plain.advance_to(county.now)
      }
      :ring(kind, place, work) => {
        call = Call { kind, place, made: county.now, work: 30 * (1 + Int(work)) }
        county.ring(kind, place, call.work)
        plain.ring(call)
      }
      :change(change) => {
        expect county.try_change(change) == plain.try_change(change)
        history.insert(0, (county.plan(), plain))
      }
      :go_back(changes_ago) => {
        (wanted, then) = history[changes_ago % history.size]
        expect county.try_going_back(wanted) == plain.go_back_to(then)
        expect county.map == plain.map and county.target == plain.target
      }
      :look(kind, place) => {
        reach = Coverage(county, kind).at(place)
        expect reach.seconds == plain.response(kind, place)
        expect reach.best_case == plain.best_case(kind, place)
      }
    }

    county.expect_rules(earlier)
    county.expect_fleet_of(plain)
    county.expect_answers_of(plain)
    county.expect_reports_of(plain)
  }
}

test "the county agrees with a plain model" (
  seed: Int,
  rules: [Rules; 4],
  turn: Turn,
  steps: Steps,
) {
  set_time_limit(120s)
  expect_agreement(seed, rules, turn, steps)
}

// Generated steps are mostly few and short. These runs are long, and every station asks for cover.
test "the county agrees with the model through a long shift" {
  set_time_limit(120s)
  seed = each(0..60)
  var rng = random.new(seed)
  var rules = [random_rules(edit rng); 4]
  for edit later in rules[1..] { later = random_rules(edit rng) }
  steps = List.filled_by(150, _ => random_step(edit rng))
  expect_agreement(seed, rules, Turn.all[seed % 3], steps)
}

fn random_rules(edit rng: random.Rng) -> Rules {
  Rules {
    cover_minutes: rng.below(3),
    lending: Lending.all[rng.below(3)],
    is_staffed: rng.below(3) == 0,
    day: u8(10 * rng.below(16)),
    night: u8(30 * rng.below(8)),
  }
}

fn random_step(edit rng: random.Rng) -> Step {
  (slot, place) = (Slot(rng.below(5)), Place.at(rng.below(land.square_count)))
  kind = CallKind.all[rng.below(CallKind.all.size)]
  match rng.below(36) {
    0 | 1 => :change(:set(slot, random_rules(edit rng)))
    2 => :change(:move(slot, place))
    3 => :change(:open(place))
    4 => :change(:close(slot))
    5 | 6 => :change(:add(slot, EngineKind.all[rng.below(3)]))
    7 => :change(:transfer(slot, rng.below(5)))
    8 => :change(:retire(slot))
    9 => :change(:draw(place, Ground.all[rng.below(4)]))
    10..=12 => :ring(kind, place, u8(rng.below(40)))
    13..=15 => :look(kind, place)
    16 | 17 => :go_back(u8(rng.below(256)))
    18 | 19 => :change(:aim(4 + rng.below(17)))
    else => :wait(u8(rng.below(30)))
  }
}

// Going back to a plan.

test "going back happens whole or not at all, and to today's own plan changes nothing" (
  seed: Int,
  rules: [Rules; 4],
  before: Changes,
  since: Changes,
  minutes: u8,
) {
  var county = busy_county(seed, rules)
  for change in before { _ = county.try_change(change) }
  wanted = county.plan()
  for change in since { _ = county.try_change(change) }
  county.set_zone(Place(0, 0), :homes)
  county.advance_to(minutes * clock.minute)

  was = county
  county.go_back_to(county.plan())
  expect_same_county(county, was)
  if county.try_going_back(wanted) is none {
    expect county.plan() == wanted and county.now == was.now
    county.expect_rules(was.fleet.engines)
  } else {
    expect_same_county(county, was)
  }
}

test "a trial gives the same report after going back" (seed: Int, changes: Changes) {
  set_time_limit(120s)
  var county = one_pumper(seed)
  county.mark_a_village()
  (wanted, report) = (county.plan(), county.trial())
  county.advance_to(30 * clock.day)
  for change in changes { _ = county.try_change(change) }
  county.set_ground(Place(1, 0), :water)
  county.set_target(4)
  county.set_zone(Place(2, 0), :downtown)
  while county.try_going_back(wanted) is not none { county.advance_to(county.now + clock.hour) }
  expect county.trial() == report
}

test "the refusal names the lowest engine on a call, even one that would only change its kind" {
  var county = one_pumper()
  county.change_fleet((edit built) => built.add_engine(:ladder, 'A'))
  wanted = county.plan()
  county.change_fleet((edit built) => built.retire_engine(2))
  for _ in 0..2 {
    county.change_fleet((edit built) => built.add_engine(:pumper, 'A'))
  }

  county.ring(:medical, Place(0, 0))
  expect county.fleet.obstacle_to(wanted.fleet) is none

  for _ in 0..2 { county.ring(:medical, Place(0, 0)) }
  expect county.go_back_to(wanted) fails BusyEngine { number: 2 }
}

test "a waiting call is answered only once the whole plan is back" {
  // Ladder 2 comes back first, but ladder 3 is the quicker once its station and its road are back.
  var county = one_pumper()
  county.change_fleet((edit built) => {
    built.add_engine(:ladder, 'A')
    built.add_engine(:ladder, built.open_station(Station { place: Place(7, 0), is_staffed: true }))
  })

  for column in 3..8 { county.set_ground(Place(column, 0), :highway) }
  wanted = county.plan()
  for column in 3..8 { county.set_ground(Place(column, 0), :field) }
  county.change_fleet((edit built) => {
    for number in [2, 3] { built.retire_engine(number) }
    built.close_station('B')
  })

  county.ring(:block_fire, Place(3, 0))
  county.go_back_to(wanted)
  expect county.recent.map(((number, sent)) => (number, sent.driving)) == [(3, 4 * 30)]
}

test "a guest is home at once if going back closes the station, and otherwise stays" {
  var county = sample.start(1), without_c = sample.start(1), with_a_road = sample.start(1)
  without_c.change_fleet((edit built) => {
    built.transfer_engine(4, 'D')
    built.close_station('C')
  })

  with_a_road.set_ground(Place(0, 0), :road)
  while county.fleet.engines[0].post != 'C' { county.advance_to(county.now + clock.minute) }
  engines = county.fleet.engines
  county.go_back_to(with_a_road.plan())
  expect county.fleet.engines == engines
  county.go_back_to(without_c.plan())
  expect county.fleet.engines[0] == Engine(1, :pumper, 'A')
}

// The target.

test "a call is judged by the target as it stood when the call was made" {
  (before, after, verdicts) =
    each((20, 4, [response.Verdict.on_time, :on_time]), (4, 20, [:overlap, :on_time]))
  var county = one_pumper()
  county.set_target(before)
  for _ in 0..2 { county.ring(:medical, Place(0, 0)) }
  county.set_target(after)
  county.advance_to(clock.hour)
  expect county.recent.map(((_, sent)) => sent.seconds()) == [720, 60]
  expect county.recent.map(((_, sent)) => sent.verdict()) == verdicts
}

type Targets = List<Target> where it.size <= 16

// Each response, without what it's judged by.
fn County.responses(self) -> List<(Int, Call, Seconds, Seconds, Seconds)> {
  @recent.map(
    ((number, sent)) => (number, sent.ticket.call, sent.waiting, sent.turnout, sent.driving)
  )
}

test "the target never changes which engine goes, or how long it takes" (
  seed: Int,
  rules: [Rules; 4],
  targets: Targets,
  by_going_back: Bool,
) {
  var steady = busy_county(seed, rules), changing = busy_county(seed, rules)
  for target in targets {
    changing.set_target(target)
    if by_going_back { changing.go_back_to(steady.plan()) }
    changing.advance_to(changing.now + clock.hour)
    steady.advance_to(changing.now)
    expect changing.fleet == steady.fleet and changing.responses() == steady.responses()
  }
}
