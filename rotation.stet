// Plans how interchangeable units, such as tires, pumps or filters, rotate through positions that
// wear them at different rates.

pub module

import ./account { Account }
import ./calendar
import ./inputs
import ./ledger
import ./milestones
import ./outputs
import ./planner/schedule
import ./rules
import ./shortages
import ./supply

pub type Request = inputs.Request
pub type Unit = inputs.Unit
pub type Position = inputs.Position
pub type Fit = inputs.Fit
pub type Interval = inputs.Interval
pub type Goal = inputs.Goal
pub type Stagger = inputs.Stagger
pub type Buying = inputs.Buying
pub type DateKind = inputs.DateKind
pub type Wear = inputs.Wear
pub type Price = inputs.Price
pub type Count = inputs.Count
pub type Positive = inputs.Positive
pub type Problem = inputs.Problem

pub type Plan = outputs.Plan
pub type Period = outputs.Period
pub type Swap = outputs.Swap
pub type Removal = outputs.Removal
pub type Replacement = outputs.Milestone
pub type StepDown = outputs.Milestone
pub type Purchase = outputs.Purchase
pub type PassedOver = outputs.Milestone

// Returns the work for each service, the wear that follows, when each unit steps down and wears
// out, and what to buy. Running out of units isn't a failure: the plan reports it as shortages.
pub fn plan(request: Request) -> Plan fails Problem {
  claim if rules.is_well_named(request.units, request.positions)
      and rules.holds_have_arrived(request) {
    if rules.ends_in_time(
      request.start,
      request.interval,
      max(request.periods, request.buying?.lead_time else 0),
    ) {
      succeeds
    } else {
      fails :ends_too_late
    }
  } else {
    fails
  }

  claim if succeeds { result.periods.size == request.periods }
  claim if succeeds { rules.follows_calendar(request, result.periods) }
  claim if succeeds {
    rules.are_sound(request.with_units(result.units), result.periods)
  }

  claim if succeeds {
    rules.are_as_full_as_possible(request.with_units(result.units), result.periods)
  }

  claim if succeeds {
    rules.rests_between_rotations(request.with_units(result.units), result.periods)
  }

  claim if succeeds {
    rules.projects_exactly(request.with_units(result.units), result.periods)
  }

  claim if succeeds {
    rules.lists_dates(
      :replacements,
      request.with_units(result.units),
      result.periods,
      result.replacements,
    )
      and rules.are_earliest_first(result.replacements)
      and rules.are_listed_once(result.replacements)
  }

  claim if succeeds {
    rules.lists_dates(
      :step_downs,
      request.with_units(result.units),
      result.periods,
      result.step_downs,
    )
      and rules.are_earliest_first(result.step_downs)
      and rules.are_listed_once(result.step_downs)
  }

  claim if succeeds {
    rules.step_down_first(result.step_downs, result.replacements)
  }

  claim if succeeds {
    rules.retires_when_worn_out(result.periods, result.replacements)
  }

  claim if succeeds {
    rules.is_smallest_gap(request.start, result.periods, result.replacements, result.smallest_gap())
  }

  claim if succeeds {
    rules.is_smallest_gap(
      request.start,
      result.periods,
      result.step_downs,
      result.smallest_step_down_gap(),
    )
  }

  claim if succeeds { rules.are_units_distinct(result.units) }
  claim if succeeds { rules.waits_for_purchases(result.periods, result.purchases) }
  claim if succeeds {
    rules.buys_by_the_rules(
      request,
      result.units,
      if request.buying?.due == :replacements { result.replacements } else { result.step_downs },
      result.purchases,
      result.total_cost,
      result.passed_over,
    )
  }

  claim if succeeds and rules.is_well_supplied(request) {
    every period in result.periods { period.shortages.is_empty() }
  }

  // The search ends, and its layouts pass the ledger's checks.
  claim terminates
  claim ledger.record never failed

  inputs.check_names(request.units, request.positions)
  inputs.check_arrivals(request)
  dates = calendar.service_dates(
    request.start,
    request.interval,
    max(request.periods, request.lead_time()),
  )
  chosen = schedule.choose(request, dates)
  stocked = request.with_units(chosen.units)
  periods = ledger.record(stocked, dates[..request.periods + 1], chosen.layouts) catch breach {
    panic("the planner broke a rule: {breach.name}")
  }

  if not shortages.are_unavoidable(stocked, periods, chosen.evidence) {
    panic("the planner couldn't show that a shortage was unavoidable")
  }

  replacements = milestones.dates_of(:replacements, stocked, periods)
  step_downs = milestones.dates_of(:step_downs, stocked, periods)
  proof milestones.none_is_used_once_worn_out(stocked, periods, replacements)
  proof milestones.each_steps_down_first(stocked, periods, step_downs, replacements)
  proof calendar.ends_rise(request, periods)

  due = if request.buying?.due == :replacements { replacements } else { step_downs }
  Account { purchases, total_cost, passed_over } = account.record(
    request, stocked.units, dates, due,
  ) catch mismatch {
    panic("the planner bought the wrong units: {mismatch.name}")
  }

  prove every at, period in periods {
    if rules.is_well_supplied(request) { period.shortages.is_empty() }
  } by {
    supply.is_never_short(
      request, stocked, periods, step_downs, purchases, total_cost, passed_over, at,
    )
  }

  Plan {
    units: stocked.units,
    periods,
    replacements,
    step_downs,
    purchases,
    total_cost,
    passed_over,
  }
}
