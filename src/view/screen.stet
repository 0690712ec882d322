// Lays out the screen, and keeps the county's clock going.
import extra/term_ui as ui
import extra/tui { Run }
import ../app { App }
import ../calls
import ../clock
import ../coverage { Coverage, Reach }
import ../response { Verdict }
import ./hints
import ./keys
import ./map
import ./notices
import ./plan_page
import ./report_page
import ./sidebar
import ./station_panel
import ./theme { Band }

// The header, the legend, two lines about the cursor's square and two of keys.
const rows_around_map = 6
const sidebar_gap = 1
const help_text: Str = embed "help.txt"

// This runs again after every key or timer, so the state changes only inside handlers.
pub fn show(edit state: App, columns: Int, rows: Int) {
  claim if columns < 80 or rows < 24 { identical(state, old state) and ui.quit never called }

  scale = map.scale_for(columns - sidebar_gap - sidebar.least_width, rows - rows_around_map) else {
    ui.text("The county needs a terminal of at least 80 by 24. Ctrl-C quits.")
    return keys.ignore_all_but_ctrl_c()
  }

  header(state)
  match state.mode {
    :report(id) => report_page.show(state, id)
    :slow_call_map(id, verdict) => report_page.show_map(state, id, verdict, scale)
    :go_back_question(trial, :report) => report_page.show(state, :trial(trial))
    :trial_plan(trial) | :go_back_question(trial, :plan) => plan_page.show(state, trial)
    :help => for line in help_text.lines() { ui.label(line) }
    else => county_view(state, scale, columns)
  }

  ui.spacer()
  hints.show(state, columns)

  keys.handle(edit state)
  if state.notice is some(notice) and notices.has_been_read(notice) { state.notice = none }
  if state.is_running() and ui.every("tick", 1s / app.ticks_per_second) { state.tick() }
}

fn header(state: App) {
  now = state.county.now
  sky = if clock.is_night(now) { "night" } else { "day" }
  (pace, pace_style) = if state.is_running() {
    (state.speed.title, theme.muted)
  } else {
    ("paused", theme.warning)
  }

  var runs: List<Run> = [
    Run {
      text: "{clock.date_text(now)} {clock.time_text(now)} {sky} ".pad_end(28),
      style: theme.heading,
    },
    Run { text: pace.pad_end(9), style: pace_style },
  ]
  answered = state.county.years[now / clock.year].answered
  for verdict in Verdict.all {
    runs.push(Run {
      text: "  {answered.of(verdict)} {verdict.title}",
      style: theme.verdict_style(verdict),
    })
  }

  ui.styled_text(runs, wraps: false)
}

fn county_view(state: App, scale: map.Scale, columns: Size) {
  cover = Coverage(state.county, state.shown_kind)
  ui.row(height: :fixed(scale.rows()), gap: sidebar_gap, () => {
    ui.canvas(
      width: :fixed(scale.columns()),
      (edit frame) => map.draw(edit frame, scale, state, cover),
    )
    ui.column(width: :fill, () => {
      if state.mode is :adjusting(letter, selected) {
        station_panel.show(state, letter, selected)
      } else {
        sidebar.show(state.county, scale.rows())
      }
    })
  })

  legend(state)
  notices.show_over(
    state.notice,
    columns,
    gives_way: :lower,
    upper: () => ui.label(reach_text(cover.at(state.cursor))),
    lower: () => ui.label(square_text(state)),
  )
}

fn legend(state: App) {
  var runs: List<Run> = [Run { text: "{state.shown_kind.title}:", style: theme.heading }]
  for band in Band.all {
    runs.extend([
      Run { text: " " },
      Run { text: band.fill.repeat(2), style: band.style() },
      Run { text: " {band.title(state.county.target)} " },
    ])
  }

  ui.styled_text(runs, wraps: false)
}

fn square_text(state: App) -> Text {
  square = state.county.map.square(state.cursor)
  var parts: List<Text> = [square.ground.name]
  if state.county.fleet.letter_at(state.cursor) is some(letter) {
    parts.insert(0, "station {letter}")
  }

  if square.zone is some(zone) {
    parts.push("{zone.title} ({calls.total_per_year(zone)} calls a year)")
  }

  "Here: {parts.join(", ")}."
}

fn reach_text(reach: Reach) -> Text {
  best_case = reach.best_case else return "The county has no suitable engine for this kind of call."
  now = if reach.seconds is some(seconds) { clock.span_text(seconds) } else { "no engine is free" }
  "Response here: {now} now, {clock.span_text(best_case)} with every engine at home."
}
