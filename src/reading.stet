// Reading the yearly reports, and trying a plan out.
part of app

pub data Trial { plan: Plan, report: Report }

// One report, by its position among the county's years or the planner's trials.
pub type Sheet = year(Size) | trial(Size)

pub fn App.sheets(self) -> List<Sheet> {
  years = List.filled_by(@county.years.size, at => Sheet.year(at))
  years + List.filled_by(@trials.size, at => Sheet.trial(at))
}

pub fn App.report_on(self, sheet: Sheet) -> read Report {
  match sheet {
    :year(at) => @county.years[at]
    :trial(at) => @trials[at].report
  }
}

// The plan that a report's maps show. A year may have had many, so it gets today's.
pub fn App.plan_on(self, sheet: Sheet) -> Plan {
  match sheet {
    :year(_) => @county.plan()
    :trial(at) => @trials[at].plan
  }
}

// Opens the last whole year's report, or the first year's so far.
pub fn App.open_report(edit self) { @mode = :reading(:year(max(@county.years.size - 2, 0))) }

pub fn App.finish_year(edit self) {
  @county.advance_to(@county.years.size * clock.year)
  @open_report()
}

pub fn App.run_trial(edit self) {
  @trials.push(Trial { plan: @county.plan(), report: @county.trial() })
  @mode = :reading(:trial(@trials.size - 1))
}

pub fn App.turn_page(edit self, current: Sheet, steps: Int) {
  @mode = :reading(stepped(@sheets(), current, steps))
}
