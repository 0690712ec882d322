// Beside the map: what each engine is doing, and the latest responses.
import extra/term_ui as ui
import extra/tui { Run }
import ../calls { CallKind }
import ../clock { Seconds, span_text }
import ../county { County }
import ../engine { Engine }
import ../response { Response }
import ./theme

pub const least_width = 28

fn activity(engine: Engine, now: Seconds) -> Text {
  match engine.duty {
    :parked if engine.is_on_standby() => "standby at {engine.post}"
    :parked => "ready"
    :moving(_) if engine.is_on_standby() => "shifting to {engine.post}"
    :moving(_) => "returning"
    :on_call(job) if now < job.trip.departs => "turning out"
    :on_call(job) if now < job.trip.arrives => "to {job.call.kind.title}"
    :on_call(job) => "at {job.call.kind.title}"
  }
}

fn show_response(number: Int, sent: Response) {
  (call, verdict) = (sent.ticket.call, sent.verdict())
  runs: List<Run> = [
    Run { text: "{clock.time_text(call.made)} {call.kind.title.pad_end(11)}" },
    Run { text: verdict.title, style: theme.verdict_style(verdict) },
  ]
  ui.styled_text(runs, wraps: false)
  parts = [sent.waiting, sent.turnout, sent.driving].map(span => span_text(span)).join("+")
  ui.label(" #{number} {parts}={span_text(sent.seconds())}", style: theme.muted)
}

pub fn show_engine(engine: Engine, now: Seconds) {
  runs: List<Run> = [
    Run { text: "{engine.number}", style: theme.engine_style(engine) },
    Run { text: " {engine.kind.name.pad_end(6)} {engine.home} {activity(engine, now)}" },
  ]
  ui.styled_text(runs, wraps: false)
}

pub fn show(running: County, rows: Size) {
  ui.label("Engines", style: theme.heading)
  for engine in running.fleet.engines { show_engine(engine, running.now) }

  queued = CallKind.all.filter(kind => not running.waiting.queue(kind).is_empty())
  for kind in queued {
    ui.label("! {running.waiting.queue(kind).size} waiting: {kind.title}", style: theme.warning)
  }

  ui.label("")
  ui.label("Calls: wait+turnout+drive", style: theme.heading)
  rows_left = rows - running.fleet.engines.size - queued.size - 3
  for at, (number, sent) in running.recent {
    if at < rows_left / 2 { show_response(number, sent) }
  }
}
