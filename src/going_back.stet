// Making a trial's plan today's.
part of app

// The pages of a trial from which the planner can go back to it.
pub type Page = report | plan

pub fn Page.mode(self, trial: Size) -> Mode {
  match self {
    :report => :reading(:trial(trial))
    :plan => :reviewing(trial)
  }
}

// Asks first if today's plan would be lost, unless it's going to be refused anyway.
pub fn App.ask_to_go_back(edit self, sheet: Sheet, page: Page) {
  trial = @trial_on(sheet) else return
  today = @county.plan()
  is_refused = @county.fleet.obstacle_to(@trials[trial].plan.fleet) is not none
  if is_refused or @trials.any(each => each.plan == today) {
    @go_back(trial)
  } else {
    @open(:confirming(trial, page))
  }
}

pub fn App.go_back(edit self, trial: Size) {
  @county.go_back_to(@trials[trial].plan) catch busy {
    @notice =
      "Going back would retire engine {busy.number}, which is on a call. Try once it's free."
    return
  }

  (@mode, @notice) = (:watching, "You're back at the plan of trial {trial + 1}.")
}
