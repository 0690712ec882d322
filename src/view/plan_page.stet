// A trial's plan, and how it differs from today's.
import extra/term_ui as ui
import ../app { App }
import ../plan { Plan }
import ./station_panel
import ./theme

const headings = "    Col Row  Crew  Day turnout  Night  Ask for cover  Lend engines   Engines"
const engines_column = 69

// Each engine has a row. Nine stations, with all nine engines in one, then just fit in 80 by 24.
fn show_station(tried: Plan, letter: Char, today: Plan) {
  station = tried.fleet.station(letter)
  cells: List<Text> = [
    if tried.differs_at(letter, today) { "* {letter}" } else { "  {letter}" },
    "{station.place.column + 1}".pad_start(3),
    "{station.place.row + 1} ".pad_start(4),
    station_panel.value(station, :crew).pad_end(10),
    station_panel.value(station, :day_turnout).pad_start(6),
    station_panel.value(station, :night_turnout).pad_start(6) + " ",
    station_panel.value(station, :cover_delay).pad_end(14),
    station_panel.value(station, :lending),
  ]

  engines = tried.fleet.engines_of(letter).map(engine => "{engine.kind.name} {engine.number}")
  ui.label("{cells.join(" ").pad_end(engines_column - 1)} {engines.first() else "none"}")
  for at in 1..engines.size { ui.label(" ".repeat(engines_column) + engines[at]) }
}

pub fn show(state: App, trial: Size) {
  (tried, today) = (state.trials[trial].plan, state.county.plan())
  ui.label(
    "Plan of trial {trial + 1}. A star marks a station that's different today, or gone.",
    style: theme.heading,
  )
  ui.label(headings, style: theme.muted)
  for letter in tried.fleet.letters() { show_station(tried, letter, today) }

  added = today.letters_not_in(tried).map(letter => "{letter}")
  var remarks = "Only in today's plan: {if added.is_empty() { "none" } else { added.join(", ") }}."

  // A full plan leaves no row for this. It only wraps if today's plan has many more stations.
  if tried.target != today.target {
    remarks.add(" The trial's target is {tried.target} min, and today's is {today.target}.")
  }

  ui.text(remarks)
  squares = tried.count_ground_differences(today).with_noun("square", "squares")
  marks = tried.count_mark_differences(today)
  ui.label("The ground differs from today's on {squares}, and the marks on {marks}.")
}
