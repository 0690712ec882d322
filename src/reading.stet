// Reading the yearly reports, and trying a plan out.
part of app

// One report, by its position among the county's years or the planner's trials.
pub type Sheet = year(Size) | trial(Size)

pub fn App.sheets(self) -> List<Sheet> {
  years = List.filled_by(@county.years.size, at => Sheet.year(at))
  years + List.filled_by(@trials.size, at => Sheet.trial(at))
}

pub fn App.report_on(self, sheet: Sheet) -> read Report {
  match sheet {
    :year(at) => @county.years[at]
    :trial(at) => @trials[at].report
  }
}

// The plan that a report's maps show. A year may have had many, so it gets today's.
pub fn App.plan_on(self, sheet: Sheet) -> Plan {
  match sheet {
    :year(_) => @county.plan()
    :trial(at) => @trials[at].plan
  }
}

// A year has none, since it may have had several.
pub fn App.target_on(self, sheet: Sheet) -> Target? {
  match sheet {
    :year(_) => none
    :trial(at) => @trials[at].plan.target
  }
}

// A notice is about the page that it was given on, so it doesn't carry over.
pub fn App.open_sheet(edit self, sheet: Sheet) { (@mode, @notice) = (:reading(sheet), none) }

// Opens the last whole year's report, or the first year's so far.
pub fn App.open_report(edit self) { @open_sheet(:year(max(@county.years.size - 2, 0))) }

pub fn App.finish_year(edit self) {
  @county.advance_to(@county.years.size * clock.year)
  @open_report()
}

pub fn App.run_trial(edit self) {
  @trials.push(Trial { plan: @county.plan(), report: @county.trial() })
  @open_sheet(:trial(@trials.size - 1))
}

pub fn App.turn_page(edit self, current: Sheet, steps: Int) {
  @open_sheet(stepped(@sheets(), current, steps))
}

// If the report is a year's, this tells the planner so.
fn App.trial_on(edit self, sheet: Sheet) -> Size? {
  if sheet is :trial(at) { return at }
  @notice = :needs_trial
  none
}

pub fn App.review_plan(edit self, sheet: Sheet) { @open(:reviewing(@trial_on(sheet) else return)) }
