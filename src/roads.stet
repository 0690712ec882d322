// Finds the quickest way from one square to another.
import graph
import ./clock { Seconds }
import ./land { Direction, Ground, Place }

// The network of steps between the squares of a map.
pub type Roads { network: graph.Network, step_seconds: List<u32> }

// The quickest drives between one place and every other. A drive takes as long in either direction.
pub type Drives { paths: graph.ShortestPaths }

// A square on a route, and how long it takes to get there from the start.
data Waypoint { place: Place, after: Seconds }

// A drive that's under way, or about to be. Later edits of the map don't change it.
pub type Trip {
  pub readonly departs: Seconds,
  pub readonly arrives: Seconds,
  from: Place,
  waypoints: List<Waypoint>,
}

// A step goes from the middle of one square to the middle of the next. This isn't given the zones,
// so marking calls can't leave the roads out of date.
pub fn Roads.new(grounds: [Ground]) -> Roads {
  var steps = List<(Int, Int)>(), step_seconds = List<u32>()
  for place in land.places {
    for direction in [Direction.east, :south] {
      next = place.neighbor(direction) else continue
      (here, there) = (grounds[place.index()], grounds[next.index()])
      steps.push((place.index(), next.index()))
      step_seconds.push((here.crossing_seconds + there.crossing_seconds) / 2)
    }
  }

  network = graph.Network.undirected(land.square_count, steps) else panic("steps stay on the map")
  Roads { network, step_seconds }
}

pub fn Roads.drives_to(self, place: Place) -> Drives {
  // allow(slow-guard): it checks a list of one start.
  Drives { paths: @network.shortest_paths([place.index()], @step_seconds) }
}

pub fn Drives.seconds_from(self, place: Place) -> Seconds {
  @paths.cost(place.index()) else panic("every square can be reached")
}

pub fn Drives.trip_from(self, from: Place, departs: Seconds) -> Trip {
  claim result.departs == departs and result.arrives == departs + @seconds_from(from)

  whole = @seconds_from(from)
  var waypoints = List<Waypoint>(), place = from
  while @paths.last_step(place.index()) is some((next, _)) {
    place = Place.at(next)
    waypoints.push(Waypoint { place, after: whole - @seconds_from(place) })
  }

  Trip { departs, arrives: departs + whole, from, waypoints }
}

// The last square that the engine has reached.
pub fn Trip.place_at(self, now: Seconds) -> Place {
  @waypoints.last_where(waypoint => waypoint.after <= now - @departs)?.place else @from
}
