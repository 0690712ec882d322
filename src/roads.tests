import ./land { Ground, Land }
import ./sample

// Shortens the drive to each square by way of its neighbors, until none gets any shorter.
fn plain_drives(map: Land, from: Place) -> List<Int> {
  var seconds = List.filled(land.square_count, 1_000_000), is_settled = false
  seconds[from.index()] = 0
  while not is_settled {
    is_settled = true
    for place in land.places {
      for direction in Direction.all {
        next = place.neighbor(direction) else continue
        through = seconds[next.index()]
          + map.square(next).ground.crossing_seconds / 2
          + map.square(place).ground.crossing_seconds / 2
        if through < seconds[place.index()] {
          (seconds[place.index()], is_settled) = (through, false)
        }
      }
    }
  }

  seconds
}

test "drives agree with a plain search" (edits: List<(Place, Ground)>, to: Place) {
  var map = sample.map()
  for (place, ground) in edits { map.square(place).ground = ground }
  drives = Roads(map.grounds()).drives_to(to)
  expected = plain_drives(map, to)
  expect land.places.all(place => drives.seconds_from(place) == expected[place.index()])
}

test "a trip goes round by the highway, a square at a time" {
  var map = Land()
  for column in 0..=4 { map.square(Place(column, 1)).ground = :highway }
  trip = Roads(map.grounds()).drives_to(Place(4, 0)).trip_from(Place(0, 0), 1000)

  expect trip.arrives == 1000 + 105 + 4 * 30 + 105
  expect trip.place_at(each(0, 1000, 1104)) == Place(0, 0)
  expect trip.place_at(1105) == Place(0, 1)
  expect trip.place_at(trip.arrives - 1) == Place(4, 1)
  expect trip.place_at(trip.arrives) == Place(4, 0)
}

test "a trip to the same square takes no time" {
  trip = Roads(Land().grounds()).drives_to(Place(2, 2)).trip_from(Place(2, 2), 50)
  expect trip.arrives == 50 and trip.place_at(50) == Place(2, 2)
}
