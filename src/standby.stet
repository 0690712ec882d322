// Shifts idle engines to empty stations, and sends them home again.
part of fleet

// When the station's rule asks for an engine to stand by there. It only asks while none of its own
// engines is free and with it, and at least one of them is on a call. So one move can't set off a
// chain of others.
fn Fleet.cover_due(self, letter: Char) -> Seconds? {
  delay = try @station(letter).cover_delay
  if @engines.any(engine => engine.minds(letter)) { return none }
  alerts = @engines.filter_map(engine => if engine.home == letter and engine.duty is :on_call(job) {
    job.alerted
  } else {
    none
  })

  (try alerts.max()) + delay
}

fn Fleet.wants_cover(self, letter: Char, now: Seconds) -> Bool {
  @cover_due(letter) is some(due) and due <= now
}

// Whether the rule of the engine's own station lets it be away on standby.
fn Fleet.may_lend(self, engine: Engine) -> Bool {
  match @station(engine.home).lending {
    :keeps_all => false
    :keeps_one => @engines.any(other => other.number != engine.number and other.minds(engine.home))
    :keeps_none => true
  }
}

// Sends a free engine to a station, from wherever it is.
fn Fleet.shift(edit self, at: Size, post: Char, roads: Roads, now: Seconds) {
  proved require at < @engines.size and @engines[at].is_free()

  // An engine goes to another station only if that one asks for it, and its own can spare it.
  proved require post == @engines[at].home or (@wants_cover(post, now) and @may_lend(@engines[at]))

  departs = now + @turnout_of(@engines[at], now)
  trip = roads.drives_to(@station(post).place).trip_from(@place_of(@engines[at], now), departs)
  @engines[at].head_for(post, trip)
  @engines[at].park_if_arrived(now)
}

// The delay plays no part here, so a guest stays while the station's own go from call to call.
fn Fleet.should_go_home(self, engine: Engine) -> Bool {
  engine.is_on_standby() and (@cover_due(engine.post) is none or not @may_lend(engine))
}

// If the station is owed an engine, sends the quickest that's idle at home, and returns true.
fn Fleet.cover(edit self, letter: Char, roads: Roads, now: Seconds) -> Bool {
  if not @wants_cover(letter, now) { return false }
  if @engines.any(engine => engine.is_on_standby() and engine.post == letter) { return false }

  drives = roads.drives_to(@station(letter).place)
  chosen = @quickest(
    drives,
    now,
    engine => engine.duty is :parked and not engine.is_on_standby() and @may_lend(engine),
  )
  @shift(chosen else return false, letter, roads, now)
  true
}

pub fn Fleet.follow_standby_rules(edit self, roads: Roads, now: Seconds) {
  claim @has_calls_of(old self)

  while @engines.find_where(engine => @should_go_home(engine)) is some(at) {
    @shift(at, @engines[at].home, roads, now)
  }

  // A station that lends its last engine while another is on a call may be owed one in turn.
  var has_moved = true
  while has_moved {
    invariant @has_calls_of(old self)

    has_moved = false
    for letter in @letters() {
      if @cover(letter, roads, now) { has_moved = true }
    }
  }
}

// The same engines are on the same calls, and the rest are free.
spec fn Fleet.has_calls_of(self, before: Fleet) -> Bool {
  @engines.size == before.engines.size and every at, engine in before.engines {
    @engines[at].kind == engine.kind
      and if engine.is_free() { @engines[at].is_free() } else { @engines[at].duty == engine.duty }
  }
}
