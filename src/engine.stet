// One fire engine, and what it's doing.
import ./calls { Call, CallKind }
import ./clock { Seconds }
import ./roads { Trip }

pub type EngineKind = pumper | ladder | brush

pub table suits(engine: EngineKind, call: CallKind) -> Bool {
  _                  | :medical    => true
  :pumper or :brush  | :crash      => true
  :pumper or :ladder | :house_fire => true
  :ladder            | :block_fire => true
  :brush             | :wildfire   => true
  _                  | _           => false
}

pub data Job { call: Call, alerted: Seconds, trip: Trip, ends: Seconds }

pub type Duty =
  | parked        // at its post
  | moving(Trip)  // toward its post, and free to take a call
  | on_call(Job)

// `home` and `post` are the letters of stations. They differ only while it stands by at another's.
pub type Engine {
  pub readonly number: Int,
  pub readonly kind: EngineKind,
  pub readonly home: Char,
  pub readonly post: Char,
  pub readonly duty: Duty = :parked,
}

pub fn Engine.new(number: Int, kind: EngineKind, home: Char) -> Engine {
  Engine { number, kind, home, post: home }
}

pub fn Engine.is_free(self) -> Bool { @duty is not :on_call(_) }
pub fn Engine.can_take(self, kind: CallKind) -> Bool { @is_free() and suits(@kind, kind) }

// The same, as the claims state it: only a call or its kind keeps an engine from being sent.
pub spec fn Engine.is_available(self, kind: CallKind) -> Bool {
  @duty is not :on_call(_) and suits(@kind, kind)
}

pub fn Engine.is_on_standby(self) -> Bool { @is_free() and @post != @home }

// Whether it's one of this station's own, and is free there or on its way back.
pub fn Engine.minds(self, letter: Char) -> Bool {
  @is_free() and @home == letter and @post == letter
}

pub fn Engine.head_for(edit self, post: Char, take trip: Trip) {
  proved require @is_free()

  (@post, @duty) = (post, :moving(trip))
}

pub fn Engine.answer(edit self, call: Call, take trip: Trip, now: Seconds) {
  // An engine serves one call at a time.
  proved require @is_available(call.kind)

  @post = @home
  @duty = :on_call(Job { call, alerted: now, ends: trip.arrives + call.work, trip })
}

// This is a change of plan and not a drive, so a free engine is at its new home at once.
pub fn Engine.rehouse(edit self, home: Char) {
  claim if not (old self).is_free() { identical(@duty, old @duty) }

  (@home, @post) = (home, home)
  if @is_free() { @duty = :parked }
}

// When it will finish its call or its drive.
pub fn Engine.next_change(self) -> Seconds? {
  match @duty {
    :parked => none
    :moving(trip) => trip.arrives
    :on_call(job) => job.ends
  }
}

pub fn Engine.leave_scene(edit self, take trip_home: Trip) {
  // It stays until the work is done.
  proved require @duty is :on_call(job) and job.ends <= trip_home.departs

  @duty = :moving(trip_home)
}

pub fn Engine.park_if_arrived(edit self, now: Seconds) {
  claim if not (old self).is_free() { identical(@duty, old @duty) }

  if @duty is :moving(trip) and trip.arrives <= now { @duty = :parked }
}
