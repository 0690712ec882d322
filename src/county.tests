import ./coverage { Coverage, Reach }
import ./engine { EngineKind }
import ./sample
import ./station { Station }

fn County.ring(edit self, kind: CallKind, place: Place, work: Seconds = 600) {
  @receive(Call { kind, place, made: @now, work })
  @assign_engines()
}

fn one_pumper() -> County {
  var built = Fleet()
  built.add_engine(:pumper, built.open_station(Station { place: Place(0, 0), is_staffed: true }))
  County(Land(), built, 1)
}

test "waiting calls go oldest first, and one that no engine suits holds nobody up" {
  var county = one_pumper()
  for kind in [CallKind.medical, :wildfire, :house_fire, :medical] {
    county.ring(kind, Place(0, 0))
    county.advance_to(county.now + 10)
  }

  county.advance_to(clock.day)
  expect county.recent.map(((_, sent)) => (sent.ticket.call.kind, sent.waiting, sent.verdict()))
    == [
      (:medical, 2 * 660 - 30, :overlap),
      (:house_fire, 660 - 20, :overlap),
      (:medical, 0, :on_time),
    ]
  expect county.waiting.count() == 1

  // No other call was to blame for this one's wait.
  county.change_fleet((edit built) => built.add_engine(:brush, 'A'))
  expect county.waiting.count() == 0 and county.recent[0].1.verdict() is :distance
}

test "a call that waits into the new year counts in the old one" {
  var county = one_pumper()
  county.advance_to(clock.year - 1)
  for _ in 0..2 { county.ring(:medical, Place(0, 0)) }
  county.advance_to(clock.year)
  expect county.years.map(year => (year.calls, year.still_waiting)) == [(2, 1), (0, 0)]
  county.advance_to(clock.year + clock.hour)
  expect county.years.map(year => year.answered.total()) == [2, 0]
}

test "a new road speeds up the next drive, and not one that's under way" {
  var county = one_pumper()
  county.ring(:medical, Place(2, 0))
  county.set_ground(Place(1, 0), :highway)
  expect county.fleet.next_change(0) == 60 + 360 + 600
  county.advance_to(clock.day)
  county.ring(:medical, Place(2, 0))
  expect county.recent.map(((_, sent)) => sent.driving) == [210, 360]
}

test "the speed at which it's watched changes nothing" (seed: Int, step: u8) {
  var at_once = sample.start(seed), in_steps = sample.start(seed)
  while in_steps.now < 2 * clock.day { in_steps.advance_to(in_steps.now + 10 + step) }
  at_once.advance_to(in_steps.now)
  expect at_once.years == in_steps.years and at_once.recent == in_steps.recent
  expect at_once.fleet == in_steps.fleet
}

test "coverage foretells the response that a call gets" (
  seed: Int,
  time: u16,
  kind: CallKind,
  place: Place,
) {
  var county = sample.start(seed)
  county.advance_to(time)

  // These use up every engine.
  for _ in 0..6 {
    foretold = Coverage(county, kind).at(place)
    county.ring(kind, place, clock.day)
    if county.waiting.queue(kind).last() is some(ticket) {
      expect foretold == Reach { seconds: none, best_case: ticket.best_case }
    } else {
      sent = county.recent[0].1
      expect foretold == Reach { seconds: sent.seconds(), best_case: sent.ticket.best_case }
    }

    county.advance_to(county.now + 400)
  }
}

// A plain model of the spec, on one straight road, which looks at every second in turn.

type Milepost = Int where 0 <= it < 8
data Posting { kind: EngineKind, turnout: u8 }
type Postings = List<Posting> where it.size <= 4
data Ring { after: u8, kind: CallKind, at: Milepost, work: u8 }
type Rings = List<Ring> where it.size <= 12

data ModelEngine { posting: Posting, home: Int, scene: Int, free_at: Int = 0 }

// The engine's number, and the seconds of waiting, turnout and driving.
type Outcome = (Int, Int, Int, Int)

table model_duties(kind: EngineKind) -> [CallKind; 3] {
  :pumper => [:medical, :crash, :house_fire]
  :ladder => [:medical, :house_fire, :block_fire]
  :brush  => [:medical, :crash, :wildfire]
}

fn ModelEngine.turnout_and_drive(self, to: Int, now: Int) -> (Int, Int) {
  (driven, way_home) = ((now - @free_at) / 48, @home - @scene)
  if driven >= way_home.abs() { return (@posting.turnout, (to - @home).abs() * 48) }
  (0, (to - (@scene + driven * way_home.sign())).abs() * 48)
}

fn model_outcomes(postings: Postings, made: [Call]) -> List<Outcome> {
  var engines = List.filled_by(postings.size, at => ModelEngine {
    posting: postings[at],
    home: 2 * at,
    scene: 2 * at,
  })

  var left = made.filter(call => postings.any(posting => model_duties(posting.kind).has(call.kind)))
  var outcomes = List<Outcome>(), now = 0
  while not left.is_empty() {
    left.retain(call => {
      if call.made > now { return true }
      var offers = List<(Int, Int, Int, Int)>()
      for at, engine in engines {
        if engine.free_at > now or not model_duties(engine.posting.kind).has(call.kind) { continue }
        (turnout, drive) = engine.turnout_and_drive(call.place.column, now)
        offers.push((turnout + drive, at, turnout, drive))
      }

      (total, at, turnout, drive) = offers.min() else return true
      (engines[at].scene, engines[at].free_at) = (call.place.column, now + total + call.work)
      outcomes.push((at + 1, now - call.made, turnout, drive))
      false
    })

    now += 1
  }

  outcomes
}

test "dispatch agrees with a plain model" (postings: Postings, rings: Rings) {
  var map = Land(), built = Fleet(), made = List<Call>()
  for column in 0..8 { map.square(Place(column, 0)).ground = :road }
  for at, posting in postings {
    home = Station { place: Place(2 * at, 0), night_turnout: posting.turnout }
    built.add_engine(posting.kind, built.open_station(home))
  }

  var county = County(map, built, 1)
  for ring in rings {
    county.advance_to(county.now + 1 + ring.after)
    call = Call {
      kind: ring.kind,
      place: Place(ring.at, 0),
      made: county.now,
      work: 1 + Int(ring.work),
    }

    county.ring(call.kind, call.place, call.work)
    made.push(call)
  }

  county.advance_to(clock.day)
  outcomes = county.recent.map(
    ((number, sent)) => (number, Int(sent.waiting), Int(sent.turnout), Int(sent.driving))
  )
  expect outcomes.reversed() == model_outcomes(postings, made)
  expect county.waiting.count() == made.size - outcomes.size
}
