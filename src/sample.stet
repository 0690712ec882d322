// The county that the program starts with: a town on a highway, a river and three villages.
import ./clock
import ./county { County }
import ./fleet { Fleet }
import ./land { Ground, Land, Place, Square, Zone }
import ./station { Station }

// The ground is on the left, and the zones of the same squares are on the right.
const picture = """
  ...............~..........  ww..........ww............
  ...-...........~....-.....  ww.f.......www......f...ww
  ...-------.....~~...-.....  w..f..f.f...w.......hh..ww
  ...-.....-......~.------..  ...................hhhh...
  ...-.....------------..-..  ..f.........f......hhh....
  ...-.....-......~...-..-..  ........hhh.........h..f..
  ...-...-----....~...-.....  .......hhhhh..............
  ...-...-.-.-...~~...-.....  .......hdddh..............
  ==========================  ...x..hhdddhh.......x.....
  .....-.-.-.-...~......-...  .......hhdhh..............
  .....-.-----...~......-...  .......hhhh...........f...
  .....-...-....~~......-...  .....f...........ww.......
  .....-...-....~.......-...  ww.......f......ww....h...
  ..----...-....~....------.  ww..hh..............hhhh..
  ..-..--------.~....-..-...  w...hhh....f.........hh...
  ..-..-......--------..-...  w.f..h...........f........
  ..----.......~~.......-...  ww......ww............f...
  .............~............  www....wwww...............
  """

table ground_for(symbol: u8) -> Ground {
  '-'  => :road
  '='  => :highway
  '~'  => :water
  else => :field
}

table zone_for(symbol: u8) -> Zone? {
  'h'  => :homes
  'd'  => :downtown
  'f'  => :farms
  'w'  => :woods
  'x'  => :crash_spot
  else => none
}

pub fn map() -> Land {
  lines = picture.lines()
  var drawn = Land()
  for place in land.places {
    line = lines[place.row]
    drawn.square(place) = Square {
      ground: ground_for(line[place.column]),
      zone: zone_for(line.last_bytes(land.columns)[place.column]),
    }
  }

  drawn
}

fn stations_and_engines() -> Fleet {
  var built = Fleet()
  town = built.open_station(Station { place: Place(9, 7), is_staffed: true })
  built.add_engine(:pumper, town)
  built.add_engine(:ladder, town)
  built.add_engine(:pumper, built.open_station(Station { place: Place(20, 4) }))
  built.add_engine(:pumper, built.open_station(Station {
    place: Place(22, 13),
    cover_delay: 10 * clock.minute,
  }))

  built.add_engine(:brush, built.open_station(Station { place: Place(5, 14) }))
  built
}

pub fn start(seed: Int) -> County {
  County(
    map(),
    stations_and_engines() catch e { panic("the sample is refused: {e.message}") },
    seed,
  )
}

pub fn blank(seed: Int) -> County { County(Land(), Fleet(), seed) }
