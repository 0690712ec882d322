// Shifts idle engines to empty stations, and sends them home again.
part of fleet

// When the station's rule asks for an engine to stand by there. It only asks while none of its own
// engines is free and with it, and at least one of them is on a call. So lending alone never makes
// a station ask.
fn Fleet.cover_due(self, letter: Char) -> Seconds? {
  spec delay_set = @station(letter).cover_delay
  claim (result is not none) == (delay_set is not none and @is_emptied(letter))

  // The delay runs from the latest alert.
  claim if result is some(due) and delay_set is some(wait) {
    every engine in @engines {
      if engine.home == letter and engine.duty is :on_call(job) { job.alerted + wait <= due }
    }
  }

  claim if result is some(due) and delay_set is some(wait) {
    any engine in @engines {
      engine.home == letter and engine.duty is :on_call(job) and job.alerted + wait == due
    }
  }

  delay = try @station(letter).cover_delay
  if @engines.any(engine => engine.minds(letter)) { return none }
  alerts = @engines.filter_map(engine => if engine.home == letter and engine.duty is :on_call(job) {
    job.alerted
  } else {
    none
  })

  (try alerts.max()) + delay
}

fn Fleet.wants_cover(self, letter: Char, now: Seconds) -> Bool {
  @cover_due(letter) is some(due) and due <= now
}

// Whether the rule of the engine's own station lets it be away on standby now. Under "if one
// stays", another of the station's own has to be parked there.
fn Fleet.may_lend_now(self, engine: Engine) -> Bool {
  claim result == @can_spare(engine)

  match @station(engine.home).lending {
    :keeps_all => false
    :keeps_one => @engines.any(
      other => other.number != engine.number and other.duty is :parked and other.minds(engine.home)
    )
    :keeps_none => true
  }
}

// Sends a free engine to a station, from wherever it is.
fn Fleet.shift(edit self, at: Size, post: Char, roads: Roads, now: Seconds) {
  proved require at < @engines.size and @engines[at].is_free()

  // An engine goes to another station only if that one is owed it, and it's the quickest to get
  // there of those that are parked at home and can be spared.
  proved require post == @engines[at].home
    or (@is_owed_cover(post, now) and @is_spare(@engines[at]))
  proved require post == @engines[at].home or every other in @engines {
    to_post = roads.drives_to(@station(post).place)
    if @is_spare(other) {
      @seconds_to_reach(@engines[at], to_post, now) <= @seconds_to_reach(other, to_post, now)
    }
  }

  departs = now + @turnout_of(@engines[at], now)
  trip = roads.drives_to(@station(post).place).trip_from(@place_of(@engines[at], now), departs)
  @engines[at].head_for(post, trip)
  @engines[at].park_if_arrived(now)
}

// The delay plays no part here, so a guest stays while the station's own go from call to call.
fn Fleet.should_go_home(self, engine: Engine) -> Bool {
  engine.is_on_standby() and (@cover_due(engine.post) is none or not @may_lend_now(engine))
}

// If the station is owed an engine, sends the quickest that's idle at home, and returns true.
fn Fleet.cover(edit self, letter: Char, roads: Roads, now: Seconds) -> Bool {
  spec before = old self
  claim result == before.could_cover(letter, now)
  claim if result { @has_guest(letter) } else { identical(self, before) }
  claim @has_same_calls_as(before)
    and @has_plan_of(before)
    and identical(@stations, before.stations)
  claim if before.lends_fairly() { @lends_fairly() }

  if not @wants_cover(letter, now) { return false }
  if @engines.any(engine => engine.is_on_standby() and engine.post == letter) { return false }

  drives = roads.drives_to(@station(letter).place)
  chosen = @quickest(
    drives,
    now,
    engine => engine.duty is :parked and not engine.is_on_standby() and @may_lend_now(engine),
  )
  @shift(chosen else return false, letter, roads, now)
  true
}

pub fn Fleet.follow_standby_rules(edit self, roads: Roads, now: Seconds) {
  claim @has_same_calls_as(old self) and @has_plan_of(old self)

  // No engine is left away from a station that should keep it, or at one that doesn't need it.
  claim @lends_fairly()

  // No station is left owed an engine while there's one to spare.
  claim every letter, _ in @stations { not @could_cover(letter, now) }

  while @engines.find_where(engine => @should_go_home(engine)) is some(at) {
    @shift(at, @engines[at].home, roads, now)
  }

  // A station that lends its last engine while another is on a call may be owed one in turn.
  letters = @letters()
  var has_moved = true
  while has_moved {
    // A round in which nothing moved has left no station that could be covered.
    invariant has_moved or every done in letters { not @could_cover(done, now) }

    has_moved = false
    for at, letter in letters {
      invariant has_moved or every done in letters[..at] { not @could_cover(done, now) }

      if @cover(letter, roads, now) { has_moved = true }
    }
  }
}

// Why a station that's set to ask for cover will never get any.
pub type Futility = no_engines | no_lender

// This goes by the plan alone, and not by what the engines are doing.
pub fn Fleet.futility_of_asking(self, letter: Char) -> Futility? {
  // A station that's said to ask in vain is never empty while there's an engine to spare.
  claim if result is not none and @is_emptied(letter) {
    every engine in @engines { not @is_spare(engine) }
  }

  if @station(letter).cover_delay is none { return none }
  if not @engines.any(engine => engine.home == letter) { return :no_engines }
  has_lender = @engines.any(engine => engine.home != letter and @could_ever_lend(engine))
  if has_lender { none } else { :no_lender }
}

// Whether its station's rule would let the engine go if every engine were at home, for the warning
// above. Unlike may_lend_now, it doesn't ask what the engine that would stay is doing.
fn Fleet.could_ever_lend(self, engine: Engine) -> Bool {
  match @station(engine.home).lending {
    :keeps_all => false
    :keeps_one => @engines.any(other => other.number != engine.number and other.home == engine.home)
    :keeps_none => true
  }
}

// The rules, as the claims state them.

// Its own engines are all on calls or lent, and at least one is on a call.
spec fn Fleet.is_emptied(self, letter: Char) -> Bool {
  (every engine in @engines {
    engine.home != letter or engine.duty is :on_call(_) or engine.post != letter
  }) and any engine in @engines { engine.home == letter and engine.duty is :on_call(_) }
}

spec fn Fleet.has_guest(self, letter: Char) -> Bool {
  any engine in @engines {
    engine.is_free() and engine.post == letter and engine.home != letter
  }
}

spec fn Fleet.is_owed_cover(self, letter: Char, now: Seconds) -> Bool {
  @cover_due(letter) is some(due) and due <= now and not @has_guest(letter)
}

spec fn Fleet.can_spare(self, engine: Engine) -> Bool {
  lending = @stations.get(engine.home)?.lending
  lending == :keeps_none
    or (lending == :keeps_one and any other in @engines {
      other.number != engine.number
        and other.duty is :parked
        and other.home == engine.home
        and other.post == engine.home
    })
}

spec fn Fleet.is_spare(self, engine: Engine) -> Bool {
  engine.duty is :parked and engine.post == engine.home and @can_spare(engine)
}

spec fn Fleet.could_cover(self, letter: Char, now: Seconds) -> Bool {
  @is_owed_cover(letter, now) and any engine in @engines { @is_spare(engine) }
}

spec fn Fleet.lends_fairly(self) -> Bool {
  every engine in @engines {
    if engine.is_free() and engine.post != engine.home {
      @can_spare(engine)
        and @stations.get(engine.post)?.cover_delay is not none
        and @is_emptied(engine.post)
    }
  }
}
