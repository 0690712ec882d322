import ./clock
import ./county { County }
import ./engine { EngineKind }
import ./fleet { Fleet }
import ./land { Land, Place, Square }
import ./model { Rules }
import ./report { Counts, TimeTotals }
import ./response { Target }
import ./sample
import ./station { Station }

// The sample's plan, and one trial with its first month's calls.
fn sample_work() -> Work {
  var county = sample.start(1)
  county.advance_to(30 * clock.day)
  Work {
    seed: 1,
    plan: county.plan(),
    trials: [Trial { plan: county.plan(), report: county.years[0] }],
  }
}

data Drawing {
  squares: List<(Place, Square)>,
  stations: List<(Place, Rules)>,
  engines: List<(EngineKind, u8)>,
  closed: List<u8>,
  target: Target,
}

// Makes each of the changes that isn't refused, and leaves gaps in the letters and the numbers.
fn Drawing.county(self, seed: Int) -> County {
  var map = Land(), built = Fleet()
  for (place, square) in @squares { map.square(place) = square }
  for (place, rules) in @stations {
    _ = built.open_station(rules.station_at(place)) catch _ { 'A' }
  }

  letters = built.letters()
  if not letters.is_empty() {
    for (kind, at) in @engines {
      built.add_engine(kind, letters[at % letters.size]) catch _ {}
    }

    for at in @closed {
      built.retire_engine(1 + at % 9) catch _ {}
      built.close_station(letters[at % letters.size]) catch _ {}
    }
  }

  County(map, built, seed, @target)
}

test "whatever is saved comes back exactly, and gives the same report" (
  seed: Int,
  today: Drawing,
  tried: Drawing,
) {
  set_time_limit(120s)
  var county = tried.county(seed)
  county.advance_to(10 * clock.day)
  trials = [Trial { plan: county.plan(), report: county.years[0] }]
  saved = Work { seed, plan: today.county(seed).plan(), trials }
  opened = Work.decode(saved.encode())
  expect opened == saved

  kept = opened.trials[0].plan
  var again = County(kept.map, kept.fleet, opened.seed, kept.target)
  again.advance_to(10 * clock.day)
  expect again.years[0] == county.years[0]
}

// The program wrote this before the target could be set. It has a trial of the sample, and a plan
// in which station B asks for cover.
pub const before_targets: [u8] = embed "before_targets.plan"

test "an older file opens with a target of 10, and its trial gives the same report" {
  opened = Work.decode(before_targets)
  expect opened.plan.target == 10 and opened.plan.fleet.station('B').cover_delay == 0
  expect opened.trials == [Trial { plan: sample.start(1).plan(), report: sample.start(1).trial() }]
}

test "a file of another kind is refused" { expect Work.decode(each("", "hello")) fails :other_kind }

test "a file that's cut short anywhere, or has grown, is refused" {
  contents = sample_work().encode()
  for size in 0..heading.size { expect Work.decode(contents[..size]) fails :other_kind }
  for size in heading.size..contents.size { expect Work.decode(contents[..size]) fails :damaged }
  expect Work.decode(concat([contents, "\n"])) fails :damaged
}

test "a file with any byte changed is refused" {
  var contents = sample_work().encode()
  for at in heading.size..contents.size {
    contents[at] ^= 1
    expect Work.decode(contents) fails :damaged
    contents[at] ^= 1
  }
}

// The file's layout with none of its rules, to write what the program never would.

data LooseEngine { number: Int, kind: EngineKind = :pumper, home: Char }
data LooseLand { squares: List<Square> }

data LoosePlan {
  map: LooseLand,
  stations: Map<Char, Station>,
  engines: List<LooseEngine>,
  target: Int = 10,
}

data LooseReport {
  calls: Int,
  still_waiting: Int,
  answered: Counts,
  by_day: Counts,
  by_night: Counts,
  by_kind: List<Counts>,
  by_square: List<Counts>,
  times: List<TimeTotals>,
}

data LooseTrial { plan: LoosePlan, report: LooseReport }
data LooseWork is Bytes { seed: Int, plan: LoosePlan, trials: List<LooseTrial> }

fn loose_sample() -> LooseWork {
  loose = bytes.try_decode<LooseWork>(bytes.encode(sample_work())) else panic("it's the layout")
  expect Work.decode(sealed(bytes.encode(loose))) == sample_work()
  loose
}

test "a plan that the planner couldn't have made is refused" {
  var loose = loose_sample()
  edit made = if each(true, false) { loose.plan } else { loose.trials[0].plan }
  corner = Station { place: Place(0, 0) }
  match each(0..13) {
    0 => made.stations['J'] = corner
    1 => made.stations['E'] = Station { place: Place(9, 7) }
    2 => made.stations['E'] = Station { ..corner, day_turnout: Int.max_value() }
    3 => made.stations['E'] = Station { ..corner, night_turnout: Int.max_value() }
    4 => made.stations['E'] = Station { ..corner, cover_delay: Int.max_value() }
    5 => made.engines.push(LooseEngine { number: 6, home: 'E' })
    6 => made.engines.push(LooseEngine { number: 5, home: 'A' })
    7 => made.engines.push(LooseEngine { number: 10, home: 'A' })
    8 => made.engines[0].number = 0
    9 => made.engines.reverse()
    10 => made.target = 3
    11 => made.target = 21
    else => made.map.squares.truncate(land.square_count - 1)
  }

  expect Work.decode(sealed(bytes.encode(loose))) fails :impossible
}

test "a report that doesn't add up is refused" {
  var loose = loose_sample()
  edit made = loose.trials[0].report
  match each(0..8) {
    0 => made.calls += 1
    1 => (made.calls, made.still_waiting) = (made.calls + (1 << 55), made.still_waiting + (1 << 55))
    2 => made.by_day.overlap += 1
    3 => made.by_kind[0].distance += 1
    4 => made.by_square[0].on_time += 1
    5 => made.by_kind.push(Counts {})
    6 => made.by_square.truncate(land.square_count - 1)
    else => made.times.clear()
  }

  expect Work.decode(sealed(bytes.encode(loose))) fails :impossible
}
