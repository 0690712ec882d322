import ./calls { Call }
import ./land { Column, Land }
import ./station { Lending }

const noon = 12 * clock.hour

// One road along the top of the map, at 48 seconds a square.
fn main_street() -> Roads {
  var map = Land()
  for column in 0..land.columns { map.square(Place(column, 0)).ground = :road }
  Roads(map.grounds())
}

// A is staffed, and has pumper 1 and ladder 2. B is ten squares on, and has volunteers' pumper 3.
fn two_stations() -> Fleet {
  var fleet = Fleet()
  _ = fleet.open_station(Station { place: Place(0, 0), is_staffed: true })
  _ = fleet.open_station(Station { place: Place(10, 0), day_turnout: 300, night_turnout: 120 })
  fleet.add_engine(:pumper, 'A')
  fleet.add_engine(:ladder, 'A')
  fleet.add_engine(:pumper, 'B')
  fleet
}

// Sends an engine to half an hour's work, and returns its number, its turnout and its drive.
fn Fleet.send(edit self, kind: CallKind, column: Column, now: Seconds = noon) -> ignorable (
  Int,
  Int,
  Int,
) {
  call = Call { kind, place: Place(column, 0), made: now, work: 1800 }
  (at, sent) = @dispatch(Ticket { call, best_case: none, target: 10 }, main_street(), now)
  (@engines[at].number, sent.turnout, sent.driving)
}

test "a staffed engine beats nearer volunteers by day, but not by night" {
  var by_day = two_stations(), by_night = two_stations()
  expect by_day.send(:medical, 7) == (1, 60, 7 * 48)
  expect by_night.send(:medical, 7, now: 0) == (3, 120, 3 * 48)
}

test "an unsuitable or busy engine is passed over" {
  var fleet = two_stations()
  expect fleet.send(:block_fire, 10) == (2, 60, 480)
  expect not fleet.can_answer(:block_fire) and not fleet.can_answer(:wildfire)
  expect fleet.send(:medical, 0) == (1, 60, 0)
  expect fleet.send(:medical, 0) == (3, 300, 480)
  expect not fleet.can_answer(:medical)
}

test "an engine is free once its work is done, and needs no turnout on its way home" {
  var fleet = two_stations()
  fleet.send(:medical, 20)
  done = noon + 300 + 480 + 1800
  expect fleet.next_change(noon) == done
  fleet.catch_up(main_street(), done - 1)
  expect not fleet.engines[2].is_free()

  fleet.catch_up(main_street(), done)
  expect fleet.next_change(done) == done + 480
  expect fleet.send(:crash, 20, now: done + 100) == (3, 0, 2 * 48)
}

test "the best case ignores what the engines are doing" {
  var fleet = two_stations()
  fleet.send(:medical, 20)
  call = Call { kind: :medical, place: Place(11, 0), made: noon, work: 0 }
  expect fleet.best_case(call, main_street()) == 300 + 48
  expect fleet.best_case(Call { ..call, kind: :block_fire }, main_street()) == 60 + 11 * 48
  expect fleet.best_case(Call { ..call, kind: :wildfire }, main_street()) is none
}

test "an engine on a call can be transferred but not retired" {
  var fleet = two_stations()
  fleet.send(:medical, 10)
  expect fleet.retire_engine(3) fails :on_call
  expect fleet.close_station('B') fails :has_engines
  fleet.transfer_engine(3, 'A')
  fleet.close_station('B')
  expect not fleet.engines[2].is_free()

  fleet.catch_up(main_street(), noon + 2100)
  expect fleet.place_of(fleet.engines[2], noon + 2100 + 480) == Place(0, 0)
}

test "two stations can't share a square" {
  var fleet = two_stations()
  expect fleet.open_station(Station { place: Place(0, 0) }) fails :occupied
  expect fleet.change_station('B', Station { place: Place(0, 0) }) fails :occupied
}

test "there are nine letters and numbers, which are used again" {
  var fleet = Fleet()
  for column in 0..9 {
    fleet.add_engine(:pumper, fleet.open_station(Station { place: Place(column, 0) }))
  }

  expect fleet.open_station(Station { place: Place(9, 0) }) fails :too_many_stations
  expect fleet.add_engine(:brush, 'A') fails :too_many_engines

  fleet.retire_engine(4)
  expect fleet.retire_engine(4) fails :no_such_engine
  fleet.close_station('D')
  expect fleet.open_station(Station { place: Place(9, 0) }) == 'D'
  fleet.add_engine(:brush, 'A')
  expect fleet.engines.map(engine => engine.number) == [1, 2, 3, 4, 5, 6, 7, 8, 9]
}

// B asks for cover after five minutes, and its engine has just left for a call at its own door.
fn emptied_station(lending: Lending = :keeps_one) -> Fleet {
  var fleet = two_stations()
  fleet.change_station('A', Station { ..fleet.station('A'), lending })
  fleet.change_station('B', Station { ..fleet.station('B'), cover_delay: 300 })
  fleet.send(:medical, 10)
  fleet
}

// Lets the fleet act, and returns the station to which each engine is then posted.
fn Fleet.posts_at(edit self, now: Seconds) -> Text {
  @catch_up(main_street(), now)
  @follow_standby_rules(main_street(), now)
  @engines.map(engine => "{engine.post}").join("")
}

test "an engine shifts once the delay is over, and goes home when the station's own is free" {
  var fleet = emptied_station()
  expect fleet.next_change(noon) == noon + 300
  expect fleet.posts_at(noon + 299) == "AAB"
  expect fleet.posts_at(noon + 300) == "BAB"
  expect fleet.next_change(noon + 300) == noon + 300 + 60 + 480
  expect fleet.posts_at(noon + 2099) == "BAB"
  expect fleet.posts_at(noon + 2100) == "AAB"
}

test "an engine on standby answers from that station, with its crew at hand" {
  var fleet = emptied_station()
  fleet.change_station('A', Station { ..fleet.station('A'), is_staffed: false })
  expect fleet.posts_at(noon + 300) == "BAB"
  expect fleet.turnout_of(fleet.engines[0], noon + 400) == 200
  expect fleet.posts_at(noon + 1200) == "BAB"
  expect fleet.send(:medical, 11, now: noon + 1200) == (1, 60, 48)
}

test "a station lends only what its rule allows" {
  (lending, with_two, with_one) = each(
    (Lending.keeps_all, "AAB", "AAB"),
    (Lending.keeps_one, "BAB", "AAB"),
    (Lending.keeps_none, "BAB", "ABB"),
  )
  var full = emptied_station(lending), depleted = emptied_station(lending)
  depleted.send(:medical, 0)
  expect full.posts_at(noon + 300) == with_two and depleted.posts_at(noon + 300) == with_one
}

test "a spare engine is called back when the one that stayed goes out" {
  var fleet = emptied_station()
  expect fleet.posts_at(noon + 300) == "BAB"
  fleet.send(:block_fire, 0, now: noon + 900)
  expect fleet.posts_at(noon + 900) == "AAB"
}

test "closing a station sends its guest home" {
  var fleet = emptied_station()
  expect fleet.posts_at(noon + 300) == "BAB"
  fleet.transfer_engine(3, 'A')
  fleet.close_station('B')
  expect fleet.posts_at(noon + 300) == "AAA"
}

test "a guest stays when the station's own engine goes straight on to another call" {
  var fleet = emptied_station()
  expect fleet.posts_at(noon + 300) == "BAB"
  fleet.change_station('B', Station { ..fleet.station('B'), day_turnout: 0 })
  fleet.catch_up(main_street(), noon + 2100)
  expect fleet.send(:medical, 10, now: noon + 2100) == (3, 0, 0)
  expect fleet.posts_at(noon + 2100) == "BAB"
}

// Adds station C, with pumper 4.
fn Fleet.add_third_station(edit self, station: Station) {
  @add_engine(:pumper, @open_station(station))
}

test "the engine that shifts is the quickest to the empty station" {
  // A's engines take 60 + 480 seconds to B, and C is 192 seconds from it.
  (day_turnout, posts) = each((347, "AABB"), (348, "BABC"))
  var fleet = emptied_station()
  fleet.add_third_station(Station { place: Place(14, 0), day_turnout, lending: :keeps_none })
  expect fleet.posts_at(noon + 300) == posts
}

test "an engine that's driving home doesn't shift until it has parked there" {
  var fleet = two_stations()
  fleet.change_station('A', Station { ..fleet.station('A'), lending: :keeps_none })
  fleet.change_station('B', Station { ..fleet.station('B'), cover_delay: 0 })
  fleet.retire_engine(2)
  expect fleet.send(:medical, 5) == (1, 60, 240)
  expect fleet.send(:medical, 25, now: noon + 600) == (3, 300, 720)

  (done, home) = (noon + 2100, noon + 2340)
  expect fleet.posts_at(done) == "AB" and fleet.engines[0].duty is :moving(_)
  expect fleet.posts_at(home - 1) == "AB"
  expect fleet.posts_at(home) == "BB"
}

test "a station's delay runs from the latest of its engines' alerts" {
  var fleet = two_stations()
  fleet.change_station('A', Station { ..fleet.station('A'), cover_delay: 300 })
  fleet.change_station('B', Station { ..fleet.station('B'), lending: :keeps_none })

  // The later call goes to either the lower number or the higher.
  (first, second) = each((CallKind.crash, CallKind.block_fire), (:block_fire, :crash))
  fleet.send(first, 0)
  fleet.send(second, 0, now: noon + 200)
  expect fleet.next_change(noon + 200) == noon + 500
  expect fleet.posts_at(noon + 499) == "AAB"
  expect fleet.posts_at(noon + 500) == "AAA"
}

test "a station that lends its last engine can be covered in the same second" {
  // The ladder is out, so A is empty once its pumper has left for B.
  var fleet = emptied_station(:keeps_none)
  fleet.change_station('A', Station { ..fleet.station('A'), cover_delay: 0 })
  fleet.add_third_station(Station { place: Place(25, 0), lending: :keeps_none })
  fleet.send(:block_fire, 0)
  expect fleet.posts_at(noon + 299) == "AABC"
  expect fleet.posts_at(noon + 300) == "BABA"
}

test "an engine that's still driving home isn't the one that stays" {
  var fleet = two_stations()
  fleet.change_station('B', Station { ..fleet.station('B'), cover_delay: 0 })

  // A's ladder ends a call 20 minutes from home, just as B's engine leaves for one.
  expect fleet.send(:block_fire, 25) == (2, 60, 1200)
  (done, home) = (noon + 3060, noon + 4260)
  expect fleet.send(:medical, 10, now: done) == (3, 300, 0)
  expect fleet.posts_at(done) == "AAB"
  expect fleet.posts_at(home - 1) == "AAB"
  expect fleet.posts_at(home) == "BAB"
}
