import ./sample

pub fn calls_by(until: Seconds, map: Land, seed: Int = 1) -> List<Call> {
  var source = CallSource(seed), made = List<Call>()
  while source.next_by(until, map) is some(call) { made.push(call) }
  made
}

expect percent_by_hour.sum() == 24 * 100
expect calls_by(clock.year, Land()).is_empty()

test "a zone makes about as many calls as it says, and most of them by day" {
  zone = each(Zone.all)
  var map = Land()
  for place in land.places[..200] { map.square(place).zone = zone }
  made = calls_by(clock.year, map)

  for kind in CallKind.all {
    // This allows four standard deviations.
    expected = 200 * calls_per_year(zone, kind)
    expect (made.count(call => call.kind == kind) - expected).abs() <= 4 * expected.isqrt()
  }

  expect made.size / 4 < made.count(call => clock.is_night(call.made)) < made.size / 2
  expect made.map(call => call.made).is_sorted()
  expect made.all(call => call.place.index() < 200)
  expect made.all(call => call.kind.least_minutes * 60 <= call.work <= call.kind.most_minutes * 60)
}

test "marking a square leaves the others' calls alone" (seed: Int, place: Place, zone: Zone?) {
  var map = sample.map()
  before = calls_by(3 * clock.day, map, seed)
  map.square(place).zone = zone
  after = calls_by(3 * clock.day, map, seed)
  expect before.filter(call => call.place != place) == after.filter(call => call.place != place)
}
