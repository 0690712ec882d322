// The running county. Time jumps from one event to the next, so what happens doesn't depend on how
// fast it's watched.
import ./backlog { Backlog }
import ./calls { Call, CallKind, CallSource }
import ./clock { Seconds }
import ./fleet { Fleet }
import ./land { Ground, Land, Place, Zone }
import ./plan { Plan }
import ./report { Report }
import ./response { Response, Target, Ticket }
import ./roads { Roads }

// Enough to fill a tall screen.
const recent_count = 30

pub type County {
  pub readonly now: Seconds = 0,
  pub readonly map: Land,
  pub readonly roads: Roads,
  pub readonly fleet: Fleet,
  pub readonly target: Target,
  pub readonly waiting: Backlog = Backlog(),
  // A call belongs to the year in which it was made, whenever it's answered.
  pub readonly years: List<Report> = [Report()],
  // The latest responses, newest first, each with its engine's number.
  pub readonly recent: Deque<(Int, Response)> = Deque(),
  pub readonly seed: Int,
  source: CallSource,
}
  // No call is lost: as many are queued as have been made and not answered.
  claim @waiting.count() == @years.sum(year => year.still_waiting)
  // The roads are always those of today's map.
  claim identical(@roads, Roads(@map.grounds()))

pub fn County.new(
  map: Land,
  take fleet: Fleet,
  seed: Int,
  target: Target = response.default_target,
) -> County {
  claim result.seed == seed and identical(result.source, CallSource(seed))
  claim result.target == target

  County { map, roads: Roads(map.grounds()), fleet, target, seed, source: CallSource(seed) }
}

pub fn County.plan(self) -> Plan {
  claim @has_plan(result)

  Plan(@map, @fleet, @target)
}

pub spec fn County.has_plan(self, wanted: Plan) -> Bool {
  @map == wanted.map and @fleet.has_plan_of(wanted.fleet) and @target == wanted.target
}

pub spec fn County.nobody_waits_needlessly(self) -> Bool {
  every kind in CallKind.all {
    @waiting.queue(kind).is_empty()
      or every engine in @fleet.engines { not engine.is_available(kind) }
  }
}

// No call has been made or answered since.
pub spec fn County.has_responses_of(self, earlier: County) -> Bool {
  identical(@years, earlier.years) and identical(@recent, earlier.recent)
}

pub fn County.advance_to(edit self, until: Seconds) {
  require until >= @now
  claim @now == until and @nobody_waits_needlessly()
  claim @fleet.keeps_unfinished_calls_of(old @fleet, until)

  // Every call that's made is taken in.
  claim after CallSource.next_by(_, _, _) returned made { County.act(call: made) called }

  loop {
    invariant @fleet.keeps_unfinished_calls_of(old @fleet, until)

    next_event = min(@fleet.next_change(@now) else until, until)
    call = @source.next_by(next_event, @map)
    @now = call?.made else next_event
    while @years.size <= @now / clock.year { @years.push(Report()) }
    @act(call)
    if call is none and @now == until { return }
  }
}

// Does what's due in this second.
fn County.act(edit self, call: Call?) {
  claim @nobody_waits_needlessly() and @fleet.keeps_unfinished_calls_of(old @fleet, old @now)
  claim before Fleet.catch_up(_, by, now) { identical(by, old @roads) and now == old @now }
  claim if call is some(made) { County.receive(call: made) called }
  claim County.assign_engines called

  // An engine that comes free in the same second as a call is there to take it.
  @fleet.catch_up(@roads, @now)
  if call is some(made) { @receive(made) }
  @assign_engines()
}

fn County.receive(edit self, call: Call) {
  claim @waiting.count() == (old @waiting).count() + 1

  // It will be judged by the plan, the roads and the target as they stand now.
  claim before Backlog.add(_, ticket) {
    ticket.call == call
      and ticket.best_case == (old @fleet).best_case(call, old @roads)
      and ticket.target == old @target
  }

  @waiting.add(Ticket { call, best_case: @fleet.best_case(call, @roads), target: @target })
  @years[call.made / clock.year].count_call()
}

// Calls come first, and standby moves get the engines that are left.
fn County.assign_engines(edit self) {
  claim @nobody_waits_needlessly() and @fleet.keeps_unfinished_calls_of(old @fleet, old @now)
  claim Fleet.follow_standby_rules called
  claim @fleet.keeps_every_call_of(old @fleet) and @fleet.has_plan_of(old @fleet)
  claim if (old self).nobody_waits_needlessly() { @has_responses_of(old self) }

  // Engines are sent now, by today's roads, and the report gets the response that was made.
  claim before Fleet.dispatch(_, _, by, now) { identical(by, old @roads) and now == old @now }
  claim before Fleet.follow_standby_rules(_, by, now) {
    identical(by, old @roads) and now == old @now
  }

  claim before Report.count_response(_, sent) {
    last Fleet.dispatch returned made and made.1 == sent
  }

  while @waiting.take_oldest(CallKind.all.filter(kind => @fleet.can_answer(kind))) is some(ticket) {
    invariant if (old self).nobody_waits_needlessly() {
      @nobody_waits_needlessly() and @has_responses_of(old self)
    }

    (chosen, sent) = @fleet.dispatch(ticket, @roads, @now)
    @years[ticket.call.made / clock.year].count_response(sent)
    @recent.push_front((@fleet.engines[chosen].number, sent))
    if @recent.size > recent_count { @recent.pop_back() }
  }

  @fleet.follow_standby_rules(@roads, @now)
}

pub fn County.set_ground(edit self, place: Place, ground: Ground) {
  @map.square(place).ground = ground
  @roads = Roads(@map.grounds())
}

pub fn County.set_zone(edit self, place: Place, zone: Zone?) {
  spec grounds = @map.grounds()
  @map.square(place).zone = zone
  prove identical(@map.grounds(), grounds)
}

pub fn County.set_target(edit self, target: Target) {
  // No engine is disturbed, no verdict is changed, and the calls that are waiting keep their own.
  claim identical(self, County { ..old self, target })

  @target = target
}

// Makes one of the planner's changes. It takes effect at once, even while the clock is stopped.
pub fn County.change_fleet<E>(edit self, change: fn(edit Fleet) fails E) {
  claim if succeeds { @nobody_waits_needlessly() and County.assign_engines called }

  // One that's refused changes nothing, and none takes an engine off its call.
  claim if fails { identical(@fleet, old @fleet) }
  claim @fleet.keeps_every_call_of(old @fleet)

  change(edit @fleet)
  @assign_engines()
}

// Makes another plan today's, as one change: no engine is sent anywhere until all of it is made.
pub fn County.go_back_to(edit self, wanted: Plan) {
  // It's refused just when it would retire an engine that's on a call, and then nothing changes.
  claim fails == (old @fleet).would_lose_a_call(wanted.fleet)
  claim if fails { identical(self, old self) } else { @has_plan(wanted) }
  claim if (old self).has_plan(wanted) { identical(self, old self) }
  claim @now == old @now and @seed == old @seed and @fleet.keeps_every_call_of(old @fleet)

  // Engines are sent only once the whole plan is back.
  claim before County.assign_engines(changed) { changed.has_plan(wanted) }
  claim if succeeds and not (old self).has_plan(wanted) {
    @nobody_waits_needlessly() and County.assign_engines called
  }

  if wanted == @plan() { return }

  // This comes first, since it may be refused.
  @fleet.restore(wanted.fleet)
  (@map, @roads) = (wanted.map, Roads(wanted.map.grounds()))
  @target = wanted.target
  @assign_engines()
}

// Runs today's plan through a first year of its own, and leaves this county alone. Each trial gets
// the same calls from the same marks, so a difference between two comes from the plan.
pub fn County.trial(self) -> Report {
  claim before County.new(map, fleet, seed, target) {
    map == @map and identical(fleet, @fleet.at_rest()) and seed == @seed and target == @target
  }

  var twin = County(@map, @fleet.at_rest(), @seed, @target)
  twin.advance_to(clock.year)
  twin.years[0]
}
