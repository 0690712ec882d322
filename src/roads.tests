import ./land { Ground, Land }
import ./sample

// Shortens the drive to each square by way of its neighbors, until none gets any shorter.
fn plain_drives(map: Land, from: Place) -> List<Int> {
  var seconds = List.filled(land.square_count, 1_000_000), is_settled = false
  seconds[from.index()] = 0
  while not is_settled {
    is_settled = true
    for place in land.places {
      for direction in Direction.all {
        next = place.neighbor(direction) else continue
        through = seconds[next.index()]
          + map.square(next).ground.crossing_seconds / 2
          + map.square(place).ground.crossing_seconds / 2
        if through < seconds[place.index()] {
          (seconds[place.index()], is_settled) = (through, false)
        }
      }
    }
  }

  seconds
}

fn edited_sample(edits: [(Place, Ground)]) -> Land {
  var map = sample.map()
  for (place, ground) in edits { map.square(place).ground = ground }
  map
}

test "drives agree with a plain search" (edits: List<(Place, Ground)>, to: Place) {
  map = edited_sample(edits)
  drives = Roads(map.grounds()).drives_to(to)
  expected = plain_drives(map, to)
  expect land.places.all(place => drives.seconds_from(place) == expected[place.index()])
}

// Dispatch searches from the call, and the map's colors from the engine.
test "a drive takes as long in either direction" (
  edits: List<(Place, Ground)>,
  a: Place,
  b: Place,
) {
  roads = Roads(edited_sample(edits).grounds())
  expect roads.drives_to(a).seconds_from(b) == roads.drives_to(b).seconds_from(a)
}

test "a trip reaches each square of a quickest route when that step is done" (
  edits: List<(Place, Ground)>,
  from: Place,
  to: Place,
  departs: u8,
) {
  map = edited_sample(edits)
  trip = Roads(map.grounds()).drives_to(to).trip_from(from, departs)
  expect trip.arrives - departs == plain_drives(map, from)[to.index()]

  var place = from, reached = Int(departs)
  for now in 0..=trip.arrives {
    next = trip.place_at(now)
    if next == place { continue }
    expect (next.column - place.column).abs() + (next.row - place.row).abs() == 1
    crossings = [place, next].map(each => Int(map.square(each).ground.crossing_seconds))
    expect now - reached == crossings.sum() / 2
    (place, reached) = (next, now)
  }

  expect place == to and reached == trip.arrives
}

test "each ground takes its own time to cross" {
  (ground, seconds) = each((Ground.highway, 30), (:road, 48), (:field, 180), (:water, 600))
  map = edited_sample([(Place(0, 0), ground), (Place(1, 0), ground)])
  expect Roads(map.grounds()).drives_to(Place(0, 0)).seconds_from(Place(1, 0)) == seconds
}

test "a trip goes round by the highway, a square at a time" {
  var map = Land()
  for column in 0..=4 { map.square(Place(column, 1)).ground = :highway }
  trip = Roads(map.grounds()).drives_to(Place(4, 0)).trip_from(Place(0, 0), 1000)

  expect trip.arrives == 1000 + 105 + 4 * 30 + 105
  expect trip.place_at(each(0, 1000, 1104)) == Place(0, 0)
  expect trip.place_at(1105) == Place(0, 1)
  expect trip.place_at(trip.arrives - 1) == Place(4, 1)
  expect trip.place_at(trip.arrives) == Place(4, 0)
}

test "a trip to the same square takes no time" {
  trip = Roads(Land().grounds()).drives_to(Place(2, 2)).trip_from(Place(2, 2), 50)
  expect trip.arrives == 50 and trip.place_at(50) == Place(2, 2)
}
