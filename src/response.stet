// How long a call took to reach, and why it was slow if it was.
import ./calls { Call }
import ./clock { Seconds }

// A response that takes longer than this is slow.
pub const target = 10 * clock.minute

pub table Verdict | title: Str {
  on_time         | "on time"
  overlap         | "overlap"
  distance        | "distance"
}

// `best_case` is the response that the call would have had with every engine at its own station, as
// the plan stood when the call was made. It's none if the county had no suitable engine.
pub data Ticket { call: Call, best_case: Seconds? }

pub data Response { ticket: Ticket, waiting: Seconds, turnout: Seconds, driving: Seconds }

// `seconds` is none if no engine can come.
pub fn judge(seconds: Seconds?, best_case: Seconds?) -> Verdict {
  claim (result is :on_time) == (seconds is some(taken) and taken <= 600)

  // Overlap is blamed just when the same engines, all idle at home, would have been in time.
  claim if result is not :on_time {
    (result is :overlap) == (best_case is some(best) and best <= 600)
  }

  if is_in_time(seconds) { :on_time } else if is_in_time(best_case) { :overlap } else { :distance }
}

fn is_in_time(seconds: Seconds?) -> Bool { seconds is some(taken) and taken <= target }

pub fn Response.seconds(self) -> Seconds {
  claim result == @waiting + @turnout + @driving

  @waiting + @turnout + @driving
}

pub fn Response.verdict(self) -> Verdict { judge(@seconds(), @ticket.best_case) }

test judge {
  600, 600   => :on_time
  601, 600   => :overlap
  900, 601   => :distance  // Both played a part.
  300, 900   => :on_time   // An engine happened to be passing.
  none, 300  => :overlap
  none, none => :distance
}
