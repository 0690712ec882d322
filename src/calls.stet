// Invents calls.
import random
import ./clock { Seconds }
import ./land { Land, Place, Zone }

// Each kind, with the range of minutes for which it keeps an engine at the scene.
pub table CallKind | title: Str   | least_minutes: Size | most_minutes: Size {
  medical          | "medical"    | 20                  | 50
  crash            | "crash"      | 30                  | 80
  house_fire       | "house fire" | 45                  | 180
  block_fire       | "block fire" | 60                  | 300
  wildfire         | "wildfire"   | 90                  | 360
}

pub data Call { kind: CallKind, place: Place, made: Seconds, work: Seconds }

// For one square.
pub table calls_per_year(zone: Zone, kind: CallKind) -> Size {
  :homes      | :medical    => 36
  :homes      | :crash      => 3
  :homes      | :house_fire => 6
  :downtown   | :medical    => 90
  :downtown   | :crash      => 15
  :downtown   | :block_fire => 15
  :farms      | :medical    => 6
  :farms      | :house_fire => 2
  :farms      | :wildfire   => 2
  :woods      | :wildfire   => 2
  :crash_spot | :crash      => 60
  _           | _           => 0
}

// How busy each hour of the day is, as a percentage of the average.
const percent_by_hour = [
  60, 50, 45, 40, 40, 45, 65, 90, 115, 125, 130, 135, 135, 135, 135, 135, 140, 140, 135, 125, 115,
  105, 90, 70,
]

// No square is ever busier than this, in hundredths of a call a year.
const peak_rate = 120 * 140

claim every zone: Zone {
  every percent in percent_by_hour { total_per_year(zone) * percent <= peak_rate }
}

// A moment at which a square would call if it were as busy as any can be. The map decides by `roll`
// whether it does, and about what.
data Chance { time: Seconds, place: Place, roll: Size, work_percent: Size }

// The chances depend on the seed alone. So a change to one square takes effect at once, and leaves
// every other square's calls as they would have been.
pub type CallSource { rng: random.Rng, upcoming: Chance }

pub fn total_per_year(zone: Zone) -> Int { CallKind.all.sum(kind => calls_per_year(zone, kind)) }

fn chance_after(edit rng: random.Rng, time: Seconds) -> Chance {
  mean_gap = F64(clock.year * 100) / F64(peak_rate * land.square_count)
  gap = (-mean_gap * (1.0 - rng.float()).ln()).round().to_int() else panic("a gap is finite")
  Chance {
    time: time + gap,
    place: Place.at(rng.below(land.square_count)),
    roll: rng.below(peak_rate),
    work_percent: rng.below(101),
  }
}

fn Chance.call(self, map: Land) -> Call? {
  zone = try map.square(@place).zone
  var rate = 0
  for kind in CallKind.all {
    rate += calls_per_year(zone, kind) * percent_by_hour[clock.hour_of(@time)]
    if @roll < rate {
      extra = (kind.most_minutes - kind.least_minutes) * clock.minute * @work_percent / 100
      return Call {
        kind,
        place: @place,
        made: @time,
        work: kind.least_minutes * clock.minute + extra,
      }
    }
  }

  none
}

pub fn CallSource.new(seed: Int) -> CallSource {
  var rng = random.new(seed)
  upcoming = chance_after(edit rng, 0)
  CallSource { rng, upcoming }
}

// Takes the next call, if it's made by `until`.
pub fn CallSource.next_by(edit self, until: Seconds, map: Land) -> Call? {
  claim if result is some(call) { call.made <= until }

  while @upcoming.time <= until {
    call = @upcoming.call(map)
    @upcoming = chance_after(edit @rng, @upcoming.time)
    if call is not none { return call }
  }

  none
}
