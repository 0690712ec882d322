import ./calls { Call }
import ./response { Ticket }

test "responses are split by cause, kind, time of day and square" {
  near = Call { kind: :medical, place: Place(1, 2), made: 12 * clock.hour, work: 0 }
  far = Call { kind: :crash, place: Place(2, 1), made: 0, work: 0 }
  prompt = Response {
    ticket: Ticket { call: near, best_case: 160, target: 10 },
    waiting: 0,
    turnout: 60,
    driving: 100,
  }

  var year = Report()
  for _ in 0..5 { year.count_call() }
  year.count_response(prompt)
  year.count_response(Response { ..prompt, waiting: 440 })
  year.count_response(Response { ..prompt, waiting: 441 })
  year.count_response(Response {
    ..prompt,
    ticket: Ticket { call: far, best_case: 760, target: 10 },
    driving: 700,
  })

  expect year.calls == 5 and year.still_waiting == 1
  expect year.answered == Counts { on_time: 2, overlap: 1, distance: 1 }
  expect each(year.by_day, year.of_kind(:medical), year.at(near.place))
    == Counts { on_time: 2, overlap: 1 }
  expect each(year.by_night, year.of_kind(:crash), year.at(far.place)) == Counts { distance: 1 }
  expect year.time_totals(:on_time) == TimeTotals { waiting: 440, turnout: 120, driving: 200 }
}

// For the view's tests, which can then show a report without running a year.

// Counts calls that each had the same waiting, turnout and drive.
pub fn count_alike(edit made: Report, count: Size, call: Call, parts: (Int, Int, Int)) {
  (waiting, turnout, driving) = parts
  ticket = Ticket { call, best_case: turnout + driving, target: 10 }
  for _ in 0..count {
    made.count_call()
    made.count_response(Response { ticket, waiting, turnout, driving })
  }
}

// Of 200 calls, 60 are on time, 101 slow from overlap, 30 slow from distance and 9 still waiting.
pub fn made_up_report() -> Report {
  by_day = Call { kind: :medical, place: Place(2, 0), made: 12 * clock.hour, work: 0 }
  by_night = Call { kind: :crash, place: Place(4, 0), made: 0, work: 0 }
  var made = Report()
  count_alike(edit made, 30, by_day, (0, 60, 100))
  count_alike(edit made, 30, by_night, (20, 120, 200))
  count_alike(edit made, 101, by_day, (11 * clock.hour, 60, 130))
  count_alike(edit made, 30, by_night, (5, 240, 700))
  for _ in 0..9 { made.count_call() }
  made
}
