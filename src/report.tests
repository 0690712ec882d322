import ./calls { Call }
import ./response { Ticket }

test "responses are split by cause, kind, time of day and square" {
  near = Call { kind: :medical, place: Place(1, 2), made: 12 * clock.hour, work: 0 }
  far = Call { kind: :crash, place: Place(2, 1), made: 0, work: 0 }
  prompt = Response {
    ticket: Ticket { call: near, best_case: 160, target: 10 },
    waiting: 0,
    turnout: 60,
    driving: 100,
  }

  var year = Report()
  for _ in 0..5 { year.count_call() }
  year.count_response(prompt)
  year.count_response(Response { ..prompt, waiting: 440 })
  year.count_response(Response { ..prompt, waiting: 441 })
  year.count_response(Response {
    ..prompt,
    ticket: Ticket { call: far, best_case: 760, target: 10 },
    driving: 700,
  })

  expect year.calls == 5 and year.still_waiting == 1
  expect year.answered == Counts { on_time: 2, overlap: 1, distance: 1 }
  expect each(year.by_day, year.of_kind(:medical), year.at(near.place))
    == Counts { on_time: 2, overlap: 1 }
  expect each(year.by_night, year.of_kind(:crash), year.at(far.place)) == Counts { distance: 1 }
  expect year.time_totals(:on_time) == TimeTotals { waiting: 440, turnout: 120, driving: 200 }
}
