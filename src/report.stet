// What a year's calls add up to.
import bytes { Bytes }
import ./calls { CallKind }
import ./clock { Seconds }
import ./land { Place }
import ./response { Response, Verdict }

pub data Counts { on_time: Size = 0, overlap: Size = 0, distance: Size = 0 }
pub data TimeTotals { waiting: Seconds = 0, turnout: Seconds = 0, driving: Seconds = 0 }

pub type Report {
  pub readonly calls: Size = 0,
  pub readonly still_waiting: Size = 0,
  pub readonly answered: Counts = Counts {},
  pub readonly by_day: Counts = Counts {},
  pub readonly by_night: Counts = Counts {},
  by_kind: List<Counts> = CallKind.all.map(_ => Counts {}),
  by_square: List<Counts> = List.filled(land.square_count, Counts {}),
  times: List<TimeTotals> = Verdict.all.map(_ => TimeTotals {}),
}
  // Each call is counted under just one heading.
  claim @calls == @still_waiting + @answered.on_time + @answered.overlap + @answered.distance

pub Report is Bytes

pub fn Counts.of(self, verdict: Verdict) -> edit Size {
  match verdict {
    :on_time => @on_time
    :overlap => @overlap
    :distance => @distance
  }
}

pub fn Counts.total(self) -> Size { @on_time + @overlap + @distance }

pub fn Report.new() -> Report { Report {} }
pub fn Report.of_kind(self, kind: CallKind) -> Counts { @by_kind[Int(kind)] }
pub fn Report.at(self, place: Place) -> Counts { @by_square[place.index()] }
pub fn Report.time_totals(self, verdict: Verdict) -> TimeTotals { @times[Int(verdict)] }

// Whether one that was read from a file could be a year's. No map has a call in every second.
pub fn Report.is_possible_year(self) -> Bool {
  @calls <= clock.year
    and @by_kind.size == CallKind.all.size
    and @by_square.size == land.square_count
    and @times.size == Verdict.all.size
    and adds_up([@by_day, @by_night], @answered)
    and adds_up(@by_kind, @answered)
    and adds_up(@by_square, @answered)
}

fn adds_up(parts: [Counts], whole: Counts) -> Bool {
  Verdict.all.all(verdict => parts.sum(part => i128(part.of(verdict))) == whole.of(verdict))
}

pub fn Report.count_call(edit self) {
  @calls += 1
  @still_waiting += 1
}

pub fn Report.count_response(edit self, sent: Response) {
  require @still_waiting > 0

  spec is_slow = sent.waiting + sent.turnout + sent.driving > 60 * sent.ticket.target
  spec was_in_reach = sent.ticket.best_case is some(best) and best <= 60 * sent.ticket.target
  claim @calls == old @calls and @still_waiting == old @still_waiting - 1
  claim @answered.overlap == old @answered.overlap + if is_slow and was_in_reach { 1 } else { 0 }
  claim @answered.distance
    == old @answered.distance + if is_slow and not was_in_reach { 1 } else { 0 }

  (call, verdict) = (sent.ticket.call, sent.verdict())
  @still_waiting -= 1
  @answered.of(verdict) += 1
  @by_kind[Int(call.kind)].of(verdict) += 1
  @by_square[call.place.index()].of(verdict) += 1
  edit shift = if clock.is_night(call.made) { @by_night } else { @by_day }
  shift.of(verdict) += 1

  edit totals = @times[Int(verdict)]
  totals.waiting += sent.waiting
  totals.turnout += sent.turnout
  totals.driving += sent.driving
}
