// How claims compare one fleet with another.
part of fleet

// The same stations, and the same engines in each, whatever those are doing.
pub spec fn Fleet.has_plan_of(self, other: Fleet) -> Bool {
  @stations == other.stations
    and @engines.size == other.engines.size
    and every at, engine in other.engines {
      @engines[at].number == engine.number
        and @engines[at].kind == engine.kind
        and @engines[at].home == engine.home
    }
}

// "No engine is taken off its call" has three forms, since each kind of change needs other
// freedoms.
//
//                               A free engine   A finished call   Engines may be
//                               may be sent     may be left       added or retired
//   has_same_calls_as           no              no                no
//   keeps_every_call_of         yes             no                yes
//   keeps_unfinished_calls_of   yes             yes               no
//
// The first is the strongest. Neither of the others covers the other, so County.assign_engines,
// which sends engines but neither ends a call nor adds or retires an engine, claims both.

// The same engines are on the same calls, and the rest are free. This is for standby moves,
// transfers and closing a station.
spec fn Fleet.has_same_calls_as(self, before: Fleet) -> Bool {
  @engines.size == before.engines.size and every at, engine in before.engines {
    @engines[at].number == engine.number
      and @engines[at].kind == engine.kind
      and if engine.is_free() { @engines[at].is_free() } else { @engines[at].duty == engine.duty }
  }
}

// Each engine that was on a call is still on it, wherever it now comes in the list. This is for
// changes of plan.
pub spec fn Fleet.keeps_every_call_of(self, before: Fleet) -> Bool {
  every was in before.engines {
    if was.duty is :on_call(_) {
      any engine in @engines { engine.number == was.number and engine.duty == was.duty }
    }
  }
}

// Each engine whose call lasts beyond `until` is still on it. This is for time passing.
pub spec fn Fleet.keeps_unfinished_calls_of(self, before: Fleet, until: Int) -> Bool {
  @engines.size == before.engines.size and every at, engine in before.engines {
    if engine.duty is :on_call(job) and until < job.ends {
      @engines[at].number == engine.number and @engines[at].duty == engine.duty
    }
  }
}

pub proof fn same_calls_is_strongest(after: Fleet, before: Fleet, until: Int) {
  claim if after.has_same_calls_as(before) {
    after.keeps_every_call_of(before) and after.keeps_unfinished_calls_of(before, until)
  }
}
