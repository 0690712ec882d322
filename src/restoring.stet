// Going back to the stations and engines of another plan.
part of fleet

// Going back would retire this engine, and it's on a call.
pub data BusyEngine { number: Int }

// An engine with the same number and kind in two plans is the same engine.
fn Fleet.same_engine(self, other: Engine) -> Engine? {
  @engines.first_where(engine => engine.number == other.number and engine.kind == other.kind)
}

// The lowest engine that's on a call, and isn't in the wanted fleet.
pub fn Fleet.obstacle_to(self, wanted: Fleet) -> BusyEngine? {
  busy =
    try @engines.first_where(engine => not engine.is_free() and wanted.same_engine(engine) is none)
  BusyEngine { number: busy.number }
}

// Today's engine, as it will be once it has the station that's planned for it. One that's
// transferred, or whose post closes, is rehoused just as it would be by hand.
fn Fleet.carried_over(self, planned: Engine, stations: Map<Char, Station>) -> Engine {
  var engine = @same_engine(planned) else return Engine(planned.number, planned.kind, planned.home)
  if engine.home != planned.home or not stations.has(engine.post) { engine.rehouse(planned.home) }
  engine
}

pub fn Fleet.restore(edit self, wanted: Fleet) {
  if @obstacle_to(wanted) is some(busy) { fail busy }
  engines = wanted.engines.map(planned => @carried_over(planned, wanted.stations))
  self = Fleet { stations: wanted.stations, engines }
}
