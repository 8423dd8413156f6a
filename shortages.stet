// Confirms that no service leaves more positions empty than it has to, without a second search.
//
// Pretend that filling a position earns a reward, that each unit in use costs a rent, and that each
// swap costs 1. A layout's rewards go on its rents, its swaps and each position's profit. So if all
// the rents, the whole allowance and each position's best possible profit add up to less than the
// rewards for n positions, then no layout fills n. That's true of any reward and rents, so the
// planner's needn't be trusted. (They're a solution to the dual of the assignment problem, and have
// nothing to do with what units cost to buy.)

import time { Date }
import ./inputs { Count, Request, Unit, Wear }
import ./outputs { Period }
import ./rules

// `rents` is in the order of the request's units.
pub data Evidence { reward: Count, rents: List<Count> }

// Whether each period either has no shortage, or has evidence that it couldn't have fewer.
pub fn are_unavoidable(request: Request, periods: [Period], evidence: [Evidence?]) -> Bool {
  claim if result { rules.are_as_full_as_possible(request, periods) }

  needed_lives = find_needed_lives(request)
  var before = request.positions.map(position => position.holds)
  var wear: List<Wear> = request.units.map(unit => unit.wear)
  for at, period in periods {
    invariant before == rules.layout_after(request, periods[..at])
    invariant wear == rules.latest_wear(request, periods[..at])

    filled = period.layout.count(held => held is not none)
    if filled < request.positions.size {
      offered = evidence[at] else return false
      if not rules_out(request, needed_lives, period.start, before, wear, offered, filled + 1) {
        return false
      }
    }

    before = period.layout
    wear = period.wear
  }

  true
}

// For each unit, the life that it needs for a period in each position, or none if it doesn't fit.
fn find_needed_lives(request: Request) -> List<List<Wear?>> {
  claim covers_legal_choices(request, result)

  request.units.map(unit => {
    least = unit.least_useful_life(request.positions)
    request.positions.map(position => {
      if unit.fits_in(position) { some(max(position.rate, least)) } else { none }
    })
  })
}

// Whether the evidence shows that a service on `date` can't fill `target` positions, from this
// layout and wear.
fn rules_out(
  request: Request,
  needed_lives: [List<Wear?>],
  date: Date,
  before: [Text?],
  wear: [Wear],
  evidence: Evidence,
  target: Int,
) -> Bool {
  require before.size == request.positions.size, wear.size == request.units.size
  proved require covers_legal_choices(request, needed_lives)
  claim if result { rules.fills_at_most(request, date, before, wear, target - 1) }

  if evidence.rents.size != request.units.size { return false }
  profits = List.filled_by(
    before.size,
    at => best_profit(request, needed_lives, date, before, wear, evidence, at),
  )
  most_swaps = min(request.swaps_per_service, before.size)
  prove every other: List<Text?> {
    if rules.is_legal(request, date, before, wear, other) {
      evidence.reward * rules.filled_count(other)
        <= profits.sum() + evidence.rents.sum() + most_swaps
    }
  } by {
    rewards_are_spent(
      request.units, before, other, evidence.reward, profits, evidence.rents, other.size,
    )
  }

  profits.sum() + evidence.rents.sum() + most_swaps < evidence.reward * target
}

// The most that the position `at` can earn with any unit. It earns 0 by staying empty.
fn best_profit(
  request: Request,
  needed_lives: [List<Wear?>],
  date: Date,
  before: [Text?],
  wear: [Wear],
  evidence: Evidence,
  at: Int,
) -> Int {
  require 0 <= at < request.positions.size, before.size == request.positions.size
  require wear.size == request.units.size, evidence.rents.size == request.units.size
  proved require covers_legal_choices(request, needed_lives)
  claim result >= 0 and every index, unit in request.units {
    if rules.has_arrived(unit, date)
        and rules.may_serve(request.positions, unit, wear[index], request.positions[at]) {
      result >= evidence.reward - evidence.rents[index] - Int(before[at] != unit.name)
    }
  }

  var best = 0
  for index, unit in request.units {
    needed = needed_lives[index][at] else continue
    after_rent = evidence.reward - evidence.rents[index]
    if after_rent > best and unit.limit - wear[index] >= needed and unit.has_arrived(date) {
      best = after_rent - Int(before[at] != unit.name)
    }
  }

  best
}

// Whether the table lets each unit serve wherever the rules do.
spec fn covers_legal_choices(request: Request, needed_lives: [List<Wear?>]) -> Bool {
  needed_lives.size == request.units.size and every index, unit in request.units {
    needed_lives[index].size == request.positions.size and every at, position in request.positions {
      every wear: Wear {
        if rules.may_serve(request.positions, unit, wear, position) {
          needed_lives[index][at] is some(needed) and unit.limit - wear >= needed
        }
      }
    }
  }
}

// If each position's reward is covered, then so is the total for the first `size` positions. No
// unit is used twice, so each step can strike out one rent.
proof fn rewards_are_spent(
  units: [Unit],
  before: [Text?],
  layout: [Text?],
  reward: Int,
  profits: [Int],
  rents: [Count],
  size: Int,
) {
  require 0 <= size <= layout.size, before.size == layout.size, profits.size == layout.size
  require rents.size == units.size, rules.has_no_unit_twice(layout)
  require every profit in profits { profit >= 0 }
  require every at in 0..size {
    layout[at] is none or any index, unit in units {
      layout[at] == unit.name
        and reward <= profits[at] + rents[index] + Int(before[at] != layout[at])
    }
  }

  claim reward * rules.filled_count(layout[..size])
    <= profits[..size].sum() + rents.sum() + rules.swap_count(before, layout[..size])
  decreases size

  if size == 0 { return }
  last = size - 1
  payer = range_list(0, units.size).first_where(index => {
    layout[last] == units[index].name
      and reward <= profits[last] + rents[index] + Int(before[last] != layout[last])
  })

  prove rules.swap_count(before, layout[..size])
    == rules.swap_count(before, layout[..last])
      + Int(layout[last] is not none and layout[last] != before[last])
  if payer is some(index) {
    rewards_are_spent(units, before, layout, reward, profits, rents.with_item_at(index, 0), last)
  } else {
    rewards_are_spent(units, before, layout, reward, profits, rents, last)
  }
}
