// Making a trial's plan today's.
part of app

// The pages of a trial from which the planner can go back to it.
pub type TrialPage = report | plan

// Asks first if today's plan would be lost, unless it's going to be refused anyway.
pub fn App.ask_to_go_back(edit self, id: ReportId, page: TrialPage) {
  // A plan that no trial has kept is never lost without the question.
  claim identical(@county, old @county) or any kept in @trials { (old @county).has_plan(kept.plan) }

  trial = @trial_or_notice(id) else return
  today = @county.plan()
  is_refused = @county.fleet.obstacle_to(@trials[trial].plan.fleet) is not none
  if is_refused or @trials.any(each => each.plan == today) {
    @go_back(trial)
  } else {
    @open(:go_back_question(trial, page))
  }
}

pub fn App.cancel_going_back(edit self, trial: Size, asked_on: TrialPage) {
  match asked_on {
    :report => @open_report(:trial(trial))
    :plan => @open_trial_plan(:trial(trial))
  }
}

pub fn App.go_back(edit self, trial: Size) {
  require trial < @trials.size

  spec wanted = (old @trials)[trial].plan
  claim identical(@trials, old @trials)
  claim if (old @county).fleet.would_lose_a_call(wanted.fleet) {
    identical(@county, old @county)
  } else {
    @county.has_plan(wanted) and @mode is :watching
  }

  has_other_target = @trials[trial].plan.target != @county.target
  @county.go_back_to(@trials[trial].plan) catch busy {
    @notice = :would_retire(busy)
    return
  }

  @open(:watching)
  @notice = :went_back(trial, has_other_target)
}
