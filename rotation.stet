// Plans how interchangeable units, such as tires, pumps or filters, rotate through positions that
// wear them at different rates.

pub module

import ./calendar
import ./inputs
import ./ledger
import ./milestones
import ./outputs
import ./planner/schedule
import ./rules
import ./shortages

pub type Request = inputs.Request
pub type Unit = inputs.Unit
pub type Position = inputs.Position
pub type Fit = inputs.Fit
pub type Interval = inputs.Interval
pub type Goal = inputs.Goal
pub type Stagger = inputs.Stagger
pub type DateKind = inputs.DateKind
pub type Wear = inputs.Wear
pub type Count = inputs.Count
pub type Positive = inputs.Positive
pub type Problem = inputs.Problem

pub type Plan = outputs.Plan
pub type Period = outputs.Period
pub type Swap = outputs.Swap
pub type Removal = outputs.Removal
pub type Replacement = outputs.Milestone
pub type StepDown = outputs.Milestone

// Returns the work for each service, the wear that follows and when each unit steps down and wears
// out. Running out of units isn't a failure: the plan reports it as shortages.
pub fn plan(request: Request) -> Plan fails Problem {
  claim if rules.is_well_named(request.units, request.positions)
      and rules.holds_have_arrived(request) {
    if rules.ends_in_time(request.start, request.interval, request.periods) {
      succeeds
    } else {
      fails :ends_too_late
    }
  } else {
    fails
  }

  claim if succeeds { result.periods.size == request.periods }
  claim if succeeds { rules.follows_calendar(request, result.periods) }
  claim if succeeds { rules.are_sound(request, result.periods) }
  claim if succeeds { rules.are_as_full_as_possible(request, result.periods) }
  claim if succeeds { rules.projects_exactly(request, result.periods) }
  claim if succeeds {
    rules.lists_dates(:replacements, request, result.periods, result.replacements)
      and rules.are_earliest_first(result.replacements)
      and rules.are_listed_once(result.replacements)
  }

  claim if succeeds {
    rules.lists_dates(:step_downs, request, result.periods, result.step_downs)
      and rules.are_earliest_first(result.step_downs)
      and rules.are_listed_once(result.step_downs)
  }

  claim if succeeds {
    rules.step_down_first(result.step_downs, result.replacements)
  }

  claim if succeeds { rules.retires_when_due(result.periods, result.replacements) }
  claim if succeeds {
    rules.is_smallest_gap(request.start, result.periods, result.replacements, result.smallest_gap())
  }

  claim if succeeds {
    rules.is_smallest_gap(
      request.start,
      result.periods,
      result.step_downs,
      result.smallest_step_down_gap(),
    )
  }

  // The search ends, and its layouts pass the ledger's checks.
  claim terminates
  claim ledger.record never failed

  inputs.check_names(request.units, request.positions)
  inputs.check_arrivals(request)
  dates = calendar.service_dates(request.start, request.interval, request.periods)
  chosen = schedule.choose(request, dates)
  periods = ledger.record(request, dates, chosen.layouts) catch breach {
    panic("the planner broke a rule: {breach.name}")
  }

  if not shortages.are_unavoidable(request, periods, chosen.prices) {
    panic("the planner couldn't show that a shortage was unavoidable")
  }

  replacements = milestones.due(:replacements, request, periods)
  step_downs = milestones.due(:step_downs, request, periods)
  proof milestones.none_is_used_once_due(request, periods, replacements)
  proof milestones.each_steps_down_first(request, periods, step_downs, replacements)
  proof calendar.ends_rise(request, periods)
  Plan { periods, replacements, step_downs }
}
