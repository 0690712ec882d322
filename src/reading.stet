// Running trials, and reading the reports of years and trials.
part of app

// One report, by its position among the county's years or the planner's trials.
pub type ReportId = year(Size) | trial(Size)

pub fn App.report_ids(self) -> List<ReportId> {
  years = List.filled_by(@county.years.size, at => ReportId.year(at))
  years + List.filled_by(@trials.size, at => ReportId.trial(at))
}

pub fn App.report_on(self, id: ReportId) -> read Report {
  match id {
    :year(at) => @county.years[at]
    :trial(at) => @trials[at].report
  }
}

// The plan that a trial ran. A year has none, since it may have had many.
pub fn App.tried_plan_on(self, id: ReportId) -> read Plan? {
  match id {
    :year(_) => none
    :trial(at) => @trials[at].plan
  }
}

// The plan that a report's maps show, which for a year is today's.
pub fn App.plan_on(self, id: ReportId) -> Plan {
  if @tried_plan_on(id) is some(tried) { tried } else { @county.plan() }
}

pub fn App.target_on(self, id: ReportId) -> Target? { @tried_plan_on(id)?.target }

pub fn App.open_report(edit self, id: ReportId) { @open(:report(id)) }

// Opens the last whole year's report, or the first year's so far.
pub fn App.open_yearly_report(edit self) { @open_report(:year(max(@county.years.size - 2, 0))) }

pub fn App.finish_year(edit self) {
  @county.advance_to(@county.years.size * clock.year)
  @open_yearly_report()
}

pub fn App.run_trial(edit self) {
  @trials.push(Trial { plan: @county.plan(), report: @county.trial() })
  @open_report(:trial(@trials.size - 1))
}

pub fn App.open_adjacent_report(edit self, current: ReportId, steps: Int) {
  @open_report(stepped(@report_ids(), current, steps))
}

pub fn App.open_slow_call_map(edit self, id: ReportId, verdict: Verdict) {
  @open(:slow_call_map(id, verdict))
}

// Returns the trial's position. If the report is a year's, this tells the planner so.
fn App.trial_or_notice(edit self, id: ReportId) -> Size? {
  if id is :trial(at) { return at }
  @notice = :needs_trial
  none
}

pub fn App.open_trial_plan(edit self, id: ReportId) {
  @open(:trial_plan(@trial_or_notice(id) else return))
}
