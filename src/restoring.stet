// Going back to the stations and engines of another plan.
part of fleet

// Going back would retire this engine, and it's on a call.
pub data BusyEngine { number: Int }

// An engine with the same number and kind in two plans is the same engine.
fn Fleet.same_engine(self, other: Engine) -> Engine? {
  @engines.first_where(engine => engine.number == other.number and engine.kind == other.kind)
}

// The lowest engine that's on a call, and isn't in the wanted fleet.
pub fn Fleet.obstacle_to(self, wanted: Fleet) -> BusyEngine? {
  claim (result is not none) == @would_lose_a_call(wanted)
  claim if result is some(named) {
    (any engine in @engines {
      engine.number == named.number and wanted.would_recall(engine)
    })
      and every engine in @engines {
        if wanted.would_recall(engine) { named.number <= engine.number }
      }
  }

  busy =
    try @engines.first_where(engine => not engine.is_free() and wanted.same_engine(engine) is none)
  BusyEngine { number: busy.number }
}

// Today's engine, as it will be once it has the station that's planned for it. One that's
// transferred, or whose post closes, is rehoused just as it would be by hand.
fn Fleet.carried_over(self, planned: Engine, stations: Map<Char, Station>) -> Engine {
  var engine = @same_engine(planned) else return Engine(planned.number, planned.kind, planned.home)
  if engine.home != planned.home or not stations.has(engine.post) { engine.rehouse(planned.home) }
  engine
}

pub fn Fleet.restore(edit self, wanted: Fleet) {
  claim fails == (old self).would_lose_a_call(wanted)
  claim if fails { identical(self, old self) } else { @has_plan_of(wanted) }
  claim @keeps_every_call_of(old self)

  if @obstacle_to(wanted) is some(busy) { fail busy }
  engines = wanted.engines.map(planned => @carried_over(planned, wanted.stations))
  self = Fleet { stations: wanted.stations, engines }
}

// The rules, as the claims state them.

// The engine is on a call, and this fleet has none of its number and kind.
spec fn Fleet.would_recall(self, engine: Engine) -> Bool {
  engine.duty is :on_call(_) and every planned in @engines {
    planned.number != engine.number or planned.kind != engine.kind
  }
}

pub spec fn Fleet.would_lose_a_call(self, wanted: Fleet) -> Bool {
  any engine in @engines { wanted.would_recall(engine) }
}
