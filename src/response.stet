// How long a call took to reach, and why it was slow if it was.
import ./calls { Call }
import ./clock { Seconds }

// A response that takes longer than this many minutes is slow.
pub type Target = Int where 4 <= it <= 20
pub const default_target: Target = 10

pub table Verdict | title: Str {
  on_time         | "on time"
  overlap         | "overlap"
  distance        | "distance"
}

// A call, and what it's judged by, as that stood when it was made. `best_case` is the response that
// it would have had with every engine at its own station, or none if no engine suited it.
pub data Ticket { call: Call, best_case: Seconds?, target: Target }

pub data Response { ticket: Ticket, waiting: Seconds, turnout: Seconds, driving: Seconds }

// `seconds` is none if no engine can come.
pub fn judge(seconds: Seconds?, best_case: Seconds?, target: Target) -> Verdict {
  claim (result is :on_time) == (seconds is some(taken) and taken <= 60 * target)

  // Overlap is blamed just when the same engines, all idle at home, would have been in time.
  claim if result is not :on_time {
    (result is :overlap) == (best_case is some(best) and best <= 60 * target)
  }

  if is_within(seconds, target) { return :on_time }
  if is_within(best_case, target) { :overlap } else { :distance }
}

pub fn is_within(seconds: Seconds?, minutes: Int) -> Bool {
  seconds is some(taken) and taken <= minutes * clock.minute
}

pub fn Response.seconds(self) -> Seconds {
  claim result == @waiting + @turnout + @driving

  @waiting + @turnout + @driving
}

pub fn Response.verdict(self) -> Verdict { judge(@seconds(), @ticket.best_case, @ticket.target) }

test judge {
  600, 600, 10   => :on_time
  601, 600, 10   => :overlap
  900, 601, 10   => :distance  // Both played a part.
  300, 900, 10   => :on_time   // An engine happened to be passing.
  none, 300, 10  => :overlap
  none, none, 10 => :distance
  240, 240, 4    => :on_time
  241, 240, 4    => :overlap
  241, 241, 4    => :distance
  1200, 1200, 20 => :on_time
  1201, 1200, 20 => :overlap
}
