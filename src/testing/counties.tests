// Counties for tests to run, and a way to compare them.
import ../county { County }
import ../fleet { Fleet }
import ../land { Land, Place }
import ../station { Station }

// One downtown square that's next to a staffed ladder, and one farm that's far from it.
pub fn small_county() -> County {
  var drawn = Land(), built = Fleet()
  drawn.square(Place(1, 0)).zone = :downtown
  drawn.square(Place(10, 0)).zone = :farms
  built.add_engine(:ladder, built.open_station(Station { place: Place(0, 0), is_staffed: true }))
  County(drawn, built, 1)
}
