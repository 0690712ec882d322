// A year's or a trial's report, with the list of reports beside it, and the maps of its slow calls.
import extra/term_ui as ui
import extra/tui { Style }
import ../app { App, ReportId }
import ../calls { CallKind }
import ../clock
import ../plan { Plan }
import ../report { Counts, Report }
import ../response { Target, Verdict }
import ./map
import ./theme

const bar_width = 20
const compared_count = 8

// Where each table's columns end. The last two tables stand side by side, and just fit in 80.
const cause_columns = [26, 34, 42, 50, 58]
const breakdown_columns = [17, 25, 34]
const comparison_columns = [11, 19, 27, 36, 44]
const table_gap = 2

fn heading(verdict: Verdict, target: Target?) -> Text {
  match verdict {
    :on_time => if target is some(minutes) { "Within {minutes} minutes" } else { "On time" }
    :overlap => "Slow from overlap"
    :distance => "Slow from distance"
  }
}

const causes = [
  (
    Verdict.overlap,
    "An engine at home would have been in time, but other calls had drawn it away. Try standby rules, or another engine.",
  ),
  (
    Verdict.distance,
    "Slow even with every engine at home. Try moving a station, drawing a road, shortening a turnout or adding an engine of the right kind.",
  ),
]

// This rounds down, so that 100% means every call.
fn share(count: Int, whole: Int) -> Text {
  if whole == 0 { return "-" }
  tenths = count * 1000 / whole
  "{tenths / 10}.{tenths % 10}%"
}

// A cell that's too wide for its column takes what the next one can spare.
fn table_row(label: Str, cells: [Text], columns: [Int]) -> Text {
  var row: Text = label
  for at, cell in cells { row.add(" {cell}".pad_start(max(columns[at] - row.size, 0))) }
  row
}

fn average_text(total: Size, count: Size) -> Text {
  if count == 0 { return "-" }
  average = total / count
  if average < 10 * clock.hour { clock.span_text(average) } else { "{average / clock.hour} h" }
}

fn cause_table(report: Report, target: Target?) {
  ui.label(
    table_row("", ["Calls", "Share", "Wait", "Turnout", "Drive"], cause_columns)
      + "  (average times)",
    style: theme.muted,
  )
  slow = report.answered.overlap + report.answered.distance
  for verdict in Verdict.all {
    (count, totals) = (report.answered.of(verdict), report.time_totals(verdict))
    var cells: List<Text> = [count.with_commas(), share(count, report.calls)]
    for total in [totals.waiting, totals.turnout, totals.driving] {
      cells.push(average_text(total, count))
    }

    bar = if verdict is :on_time or slow == 0 { 0 } else { (count * bar_width).ceil_div(slow) }
    ui.label(
      "{table_row(heading(verdict, target), cells, cause_columns)}  {"■".repeat(bar)}",
      style: theme.verdict_style(verdict),
    )
  }

  ui.label(
    table_row(
      "Still waiting",
      [report.still_waiting.with_commas(), share(report.still_waiting, report.calls)],
      cause_columns,
    )
  )
}

table plural(kind: CallKind) -> Str {
  :medical    => "medical calls"
  :crash      => "crashes"
  :house_fire => "house fires"
  :block_fire => "block fires"
  :wildfire   => "wildfires"
}

// It's empty if every kind has an engine. With all five kinds, it just fits in 80 columns.
fn unsuited_text(tried: Plan) -> Text {
  kinds = tried.unsuited_kinds().map(kind => plural(kind))
  match kinds {
    [] => ""
    [only] => "No engine suits {only}."
    [.., last] => "No engine suits {kinds[..kinds.size - 1].join(", ")} or {last}."
  }
}

fn counts_row(label: Str, counts: Counts) {
  cells = [counts.total(), counts.overlap, counts.distance].map(count => count.with_commas())
  ui.label(table_row(label, cells, breakdown_columns))
}

fn breakdown(report: Report) {
  ui.label(
    table_row("", ["Answered", "Overlap", "Distance"], breakdown_columns),
    style: theme.muted,
  )
  for kind in CallKind.all { counts_row(kind.title, report.of_kind(kind)) }
  ui.label("")
  counts_row("by day", report.by_day)
  counts_row("by night", report.by_night)
}

fn title(id: ReportId) -> Text {
  match id {
    :year(at) => "year {at + 1}"
    :trial(at) => "trial {at + 1}"
  }
}

// The open report and those around it, side by side.
fn comparison(state: App, open: ReportId) {
  ui.label(
    table_row("", ["Target", "On time", "Overlap", "Distance", "Waiting"], comparison_columns),
    style: theme.muted,
  )
  ids = state.report_ids()
  position = ids.find(open) else panic("the open report exists")
  for id in ids.first_items(max(position + 2, compared_count)).last_items(compared_count) {
    report = state.report_on(id)
    cells: List<Text> = [
      if state.target_on(id) is some(minutes) { "{minutes}" } else { "" },
      share(report.answered.on_time, report.calls),
      report.answered.overlap.with_commas(),
      report.answered.distance.with_commas(),
      report.still_waiting.with_commas(),
    ]
    ui.label(table_row(title(id), cells, comparison_columns), style: Style { reverse: id == open })
  }
}

pub fn show(state: App, id: ReportId) {
  report = state.report_on(id)
  remark = match id {
    :year(at) => if at == state.county.years.size - 1 { " so far" } else { "" }
    :trial(_) => ", which replayed year 1 under your plan"
  }

  ui.label(
    "Report on {title(id)}{remark}: {report.calls.with_commas()} calls",
    style: theme.heading,
  )
  cause_table(report, state.target_on(id))
  unsuited = if state.tried_plan_on(id) is some(tried) { unsuited_text(tried) } else { "" }
  ui.label(unsuited, style: theme.warning)
  ui.row(gap: table_gap, () => {
    ui.column(() => breakdown(report))
    ui.column(() => comparison(state, id))
  })

  ui.label("")
  for (verdict, meaning) in causes {
    ui.row(() => {
      ui.label(verdict.title, style: theme.verdict_style(verdict), width: :fixed(10))
      ui.text(meaning, width: :fill)
    })
  }
}

pub fn show_map(state: App, id: ReportId, verdict: Verdict, scale: map.Scale) {
  report = state.report_on(id)
  ui.canvas(
    height: :fixed(scale.rows()),
    (edit frame) => map.draw_counts(edit frame, scale, state.plan_on(id), report, verdict),
  )
  total = report.answered.of(verdict).with_commas()
  ui.label(
    "{heading(verdict, state.target_on(id))} in {title(id)}: {total} in all",
    style: theme.verdict_style(verdict),
  )
  whose = if id is :trial(_) { "the trial's" } else { "today's" }
  ui.label("Each number counts one square's. The roads and stations are {whose}.")
  if report.still_waiting > 0 {
    left_out = report.still_waiting.with_noun("waiting call")
    ui.label("This map leaves out {left_out}.", style: theme.warning)
  }
}
