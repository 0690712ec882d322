// Counties for tests to run, and a way to compare them.
import ../clock
import ../county { County }
import ../fleet { Fleet }
import ../land { Land, Place }
import ../station { Station }

// One downtown square that's next to a staffed ladder, and one farm that's far from it.
pub fn small_county() -> County {
  var drawn = Land(), built = Fleet()
  drawn.square(Place(1, 0)).zone = :downtown
  drawn.square(Place(10, 0)).zone = :farms
  built.add_engine(:ladder, built.open_station(Station { place: Place(0, 0), is_staffed: true }))
  County(drawn, built, 1)
}

// The two are alike now, and still are a day later, which shows up what can't be read directly.
pub fn expect_same_county(take one: County, take other: County) {
  for seconds in [0, clock.day] {
    if seconds > 0 {
      one.advance_to(one.now + seconds)
      other.advance_to(other.now + seconds)
    }

    expect one.now == other.now and one.map == other.map and one.fleet == other.fleet
    expect one.waiting == other.waiting and one.recent == other.recent and one.years == other.years
    expect one.target == other.target
  }
}
