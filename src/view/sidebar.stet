// Beside the map: what each engine is doing, and the latest responses.
import extra/term_ui as ui
import extra/tui { Run }
import ../calls { CallKind }
import ../clock { Seconds, span_text }
import ../county { County }
import ../engine { Engine }
import ../response { Response }
import ./theme

pub const least_width = 27

fn activity(engine: Engine, now: Seconds) -> Text {
  match engine.duty {
    :parked if engine.is_on_standby() => "standby at {engine.post}"
    :parked => "ready"
    :moving(_) if engine.is_on_standby() => "shifting to {engine.post}"
    :moving(_) => "returning"
    :on_call(job) if now < job.trip.departs => "turning out"
    :on_call(job) if now < job.trip.arrives => "to {job.call.kind.title}"
    :on_call(job) => "at {job.call.kind.title}"
  }
}

// A response's parts and their total. What doesn't fit on one line goes on the next.
fn sum_lines(number: Int, sent: Response) -> List<Text> {
  var lines = List<Text>(), line = " #{number} {span_text(sent.waiting)}"
  for (sign, span) in [('+', sent.turnout), ('+', sent.driving), ('=', sent.seconds())] {
    term = "{sign}{span_text(span)}"
    if line.size + term.size > least_width { lines.push(replace(edit line, "   ")) }
    line.add(term)
  }

  lines + [line]
}

fn show_call(sent: Response) {
  (call, verdict) = (sent.ticket.call, sent.verdict())
  runs: List<Run> = [
    Run { text: "{clock.time_text(call.made)} {call.kind.title.pad_end(11)}" },
    Run { text: verdict.title, style: theme.verdict_style(verdict) },
  ]
  ui.styled_text(runs, wraps: false)
}

pub fn show_engine(engine: Engine, now: Seconds) {
  runs: List<Run> = [
    Run { text: "{engine.number}", style: theme.engine_style(engine) },
    Run { text: " {engine.kind.name.pad_end(6)} {engine.home} {activity(engine, now)}" },
  ]
  ui.styled_text(runs, wraps: false)
}

pub fn show(running: County, rows: Size) {
  ui.label("Engines", style: theme.heading)
  for engine in running.fleet.engines { show_engine(engine, running.now) }

  queued = CallKind.all.filter(kind => not running.waiting.queue(kind).is_empty())
  for kind in queued {
    ui.label("! {running.waiting.queue(kind).size} waiting: {kind.title}", style: theme.warning)
  }

  ui.label("")
  ui.label("Calls: wait+turnout+drive", style: theme.heading)
  var rows_left = rows - running.fleet.engines.size - queued.size - 3
  for (number, sent) in running.recent {
    lines = sum_lines(number, sent)
    rows_left -= 1 + lines.size
    if rows_left < 0 { break }
    show_call(sent)
    for line in lines { ui.label(line, style: theme.muted) }
  }
}
