// Chooses an engine for a call, sends it, and brings it home.
part of fleet

pub fn Fleet.place_of(self, engine: Engine, now: Seconds) -> Place {
  match engine.duty {
    :parked => @station(engine.post).place
    :moving(trip) => trip.place_at(now)
    :on_call(job) => job.trip.place_at(now)
  }
}

// How long a free engine would take to get rolling. One that's on the road already is, and a crew
// that stands by at another station stays with its engine.
pub fn Fleet.turnout_of(self, engine: Engine, now: Seconds) -> Seconds {
  if engine.duty is :moving(trip) { return max(trip.departs - now, 0) }
  if engine.is_on_standby() { staffed_turnout } else { @station(engine.home).turnout(now) }
}

// A free engine's turnout and drive, to the place that `drives` lead to.
fn Fleet.seconds_to_reach(self, engine: Engine, drives: Drives, now: Seconds) -> Int {
  @turnout_of(engine, now) + drives.seconds_from(@place_of(engine, now))
}

pub fn Fleet.can_answer(self, kind: CallKind) -> Bool {
  @engines.any(engine => engine.can_take(kind))
}

// Returns the position of the quickest engine that's eligible. A tie goes to the lower number.
fn Fleet.quickest(self, drives: Drives, now: Seconds, is_eligible: fn(Engine) -> Bool) -> Size? {
  claim (result is not none) == @engines.any(is_eligible)
  claim if result is some(chosen) {
    chosen < @engines.size and is_eligible(@engines[chosen]) and every other in @engines {
      if is_eligible(other) {
        @seconds_to_reach(@engines[chosen], drives, now) <= @seconds_to_reach(other, drives, now)
      }
    }
  }

  claim if result is some(chosen) {
    every other in @engines[..chosen] {
      if is_eligible(other) {
        @seconds_to_reach(@engines[chosen], drives, now) < @seconds_to_reach(other, drives, now)
      }
    }
  }

  var best: Size? = none, least = 0
  for at, engine in @engines {
    invariant if best is some(chosen) {
      chosen < at
        and is_eligible(@engines[chosen])
        and least == @seconds_to_reach(@engines[chosen], drives, now)
        and every other in @engines[..chosen] {
          if is_eligible(other) { least < @seconds_to_reach(other, drives, now) }
        }
    }

    invariant every other in @engines[..at] {
      if is_eligible(other) {
        best is not none and least <= @seconds_to_reach(other, drives, now)
      }
    }

    if not is_eligible(engine) { continue }
    seconds = @seconds_to_reach(engine, drives, now)
    if best is none or seconds < least { (best, least) = (at, seconds) }
  }

  best
}

spec fn Fleet.seconds_from_home(self, engine: Engine, drives: Drives, now: Seconds) -> Int {
  @station(engine.home).turnout(now) + drives.seconds_from(@station(engine.home).place)
}

// The quickest turnout and drive there would be if every engine were idle at its own station.
pub fn Fleet.best_case(self, call: Call, roads: Roads) -> Seconds? {
  spec to_call = roads.drives_to(call.place)
  claim (result is not none) == @engines.any(engine => suits(engine.kind, call.kind))
  claim if result is some(best) {
    any engine in @engines {
      suits(engine.kind, call.kind) and best == @seconds_from_home(engine, to_call, call.made)
    }
  }

  claim every engine in @engines {
    if suits(engine.kind, call.kind) {
      result is some(best) and best <= @seconds_from_home(engine, to_call, call.made)
    }
  }

  drives = roads.drives_to(call.place)
  @engines
    .filter_map(engine => {
      home = @station(engine.home)
      if suits(engine.kind, call.kind) {
        Seconds(home.turnout(call.made) + drives.seconds_from(home.place))
      } else {
        none
      }
    })
    .min()
}

// Sends an engine to the call. Returns its position, and its response.
pub fn Fleet.dispatch(edit self, ticket: Ticket, roads: Roads, now: Seconds) -> (Size, Response) {
  require ticket.call.made <= now

  spec before = old self
  spec to_call = roads.drives_to(ticket.call.place)

  // The engine was free and suitable, and no other such engine would have been quicker.
  claim result.0 < before.engines.size and before.engines[result.0].is_available(ticket.call.kind)
  claim every other in before.engines {
    if other.is_available(ticket.call.kind) {
      result.1.turnout + result.1.driving
        <= before.turnout_of(other, now) + to_call.seconds_from(before.place_of(other, now))
    }
  }

  // A tie goes to the lower number.
  claim every other in before.engines {
    if other.is_available(ticket.call.kind) and other.number < before.engines[result.0].number {
      result.1.turnout + result.1.driving
        < before.turnout_of(other, now) + to_call.seconds_from(before.place_of(other, now))
    }
  }

  // From the call to the engine's arrival is exactly the waiting, the turnout and the drive.
  claim result.1.ticket == ticket and result.1.waiting == now - ticket.call.made
  claim result.1.turnout == before.turnout_of(before.engines[result.0], now)
  claim result.1.driving == to_call.seconds_from(before.place_of(before.engines[result.0], now))
  claim @engines.size == before.engines.size
  claim @engines[result.0].duty is :on_call(job)
    and job.call == ticket.call
    and job.trip.arrives - ticket.call.made == result.1.seconds()
    and job.ends == job.trip.arrives + ticket.call.work

  // No other engine is disturbed, and nor is the plan.
  claim @has_plan_of(before)
  claim every at in 0..@engines.size { at == result.0 or @engines[at] == before.engines[at] }

  drives = roads.drives_to(ticket.call.place)
  chosen = @quickest(drives, now, engine => engine.can_take(ticket.call.kind))
    else panic("only a call that can be answered is dispatched")
  turnout = @turnout_of(@engines[chosen], now)
  trip = drives.trip_from(@place_of(@engines[chosen], now), now + turnout)
  driving = trip.arrives - trip.departs
  @engines[chosen].answer(ticket.call, trip, now)
  (chosen, Response { ticket, waiting: now - ticket.call.made, turnout, driving })
}

// Turns engines that have finished their calls for home, and parks those that have arrived.
pub fn Fleet.catch_up(edit self, roads: Roads, now: Seconds) {
  claim @engines.size == old @engines.size
  claim every at, engine in old @engines {
    if engine.duty is :on_call(job) and now < job.ends { @engines[at] == engine }
  }

  // None is kept on a call that's done.
  claim every engine in @engines {
    if engine.duty is :on_call(job) { now < job.ends }
  }

  for at in 0..@engines.size {
    if @engines[at].duty is :on_call(job) and job.ends <= now {
      home = @station(@engines[at].home)
      @engines[at].leave_scene(roads.drives_to(home.place).trip_from(job.call.place, now))
    }

    @engines[at].park_if_arrived(now)
  }
}

// The next time that an engine finishes a call or a drive, or a station asks for cover.
pub fn Fleet.next_change(self, now: Seconds) -> Seconds? {
  requests = @letters().filter_map(letter => @cover_due(letter)).filter(due => due > now)
  (@engines.filter_map(engine => engine.next_change()) + requests).min()
}
