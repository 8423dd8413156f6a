// What is bought, when, and for how much.

part of rules

// Whether these purchases, their total and the units passed over keep all the rules of buying.
pub spec fn buys_by_the_rules(
  request: Request,
  units: [Unit],
  due: [Milestone],
  purchases: [Purchase],
  total: Int,
  passed_over: [Milestone],
) -> Bool {
  adds_purchases(request.units, purchases, units)
    and total == purchases.sum(purchase => purchase.price)
    and if request.buying is some(buying) {
      total <= (buying.budget else total)
        and buys_only_for_due(request, buying, due, purchases)
        and settles_each_due(buying, request.positions, units, due, purchases, passed_over)
        and passes_over_only_unaffordable(buying, units, due, total, passed_over)
    } else {
      purchases.is_empty() and passed_over.is_empty()
    }
}

// Whether `units` are the ones that were given, and then a new one for each purchase, with the same
// limit, fit and price as the earlier unit that it's for.
pub spec fn adds_purchases(given: [Unit], purchases: [Purchase], units: [Unit]) -> Bool {
  units.size == given.size + purchases.size
    and units[..given.size] == given
    and every at, purchase in purchases {
      is_bought_by(purchase, units[..given.size + at], units[given.size + at])
    }
}

pub spec fn is_bought_by(purchase: Purchase, earlier: [Unit], new: Unit) -> Bool {
  new.name == purchase.name
    and new.wear == 0
    and new.arrives == purchase.arrives
    and new.price == purchase.price
    and any worn in earlier {
      worn.name == purchase.for_unit
        and worn.limit == new.limit
        and worn.fits == new.fits
        and worn.price == new.price
    }
}

// Whether each purchase is for a different one of the units that are due, and is on time for it.
pub spec fn buys_only_for_due(
  request: Request,
  buying: Buying,
  due: [Milestone],
  purchases: [Purchase],
) -> Bool {
  purchases.all_distinct(purchase => purchase.for_unit) and every purchase in purchases {
    any milestone in due {
      milestone.unit == purchase.for_unit and is_on_time(request, buying, milestone.date, purchase)
    }
  }
}

// Whether a purchase is ordered one lead time before `due`, or on the start if that's later, and
// arrives one lead time after its order.
pub spec fn is_on_time(request: Request, buying: Buying, due: Date, purchase: Purchase) -> Bool {
  any elapsed in 0..=max(request.periods, buying.lead_time) {
    is_service_date(request.start, request.interval, elapsed, due)
      and is_service_date(
        request.start,
        request.interval,
        max(elapsed - buying.lead_time, 0),
        purchase.ordered,
      )
      and is_service_date(
        request.start,
        request.interval,
        max(elapsed - buying.lead_time, 0) + buying.lead_time,
        purchase.arrives,
      )
  }
}

// Whether each unit that's due is either bought for or passed over if it's renewable, and otherwise
// neither.
pub spec fn settles_each_due(
  buying: Buying,
  positions: [Position],
  units: [Unit],
  due: [Milestone],
  purchases: [Purchase],
  passed_over: [Milestone],
) -> Bool {
  every milestone in due {
    every unit in units {
      if unit.name == milestone.unit {
        Int(is_bought_for(purchases, unit.name)) + Int(passed_over.has(milestone))
          == Int(is_renewable(buying, positions, unit))
      }
    }
  }
}

// Whether a unit has a price, and a new one wouldn't already be due.
pub spec fn is_renewable(buying: Buying, positions: [Position], unit: Unit) -> Bool {
  unit.price is not none and not has_reached(buying.due, positions, unit, 0)
}

pub spec fn is_bought_for(purchases: [Purchase], name: Text) -> Bool {
  any purchase in purchases { purchase.for_unit == name }
}

// Whether each unit that's passed over is due, and costs more than the plan leaves of the budget.
pub spec fn passes_over_only_unaffordable(
  buying: Buying,
  units: [Unit],
  due: [Milestone],
  total: Int,
  passed_over: [Milestone],
) -> Bool {
  every milestone in passed_over {
    due.has(milestone) and buying.budget is some(budget) and any unit in units {
      unit.name == milestone.unit and unit.price is some(price) and total + price > budget
    }
  }
}

// Whether no position ever holds a purchase before its arrival date.
pub spec fn waits_for_purchases(periods: [Period], purchases: [Purchase]) -> Bool {
  every purchase in purchases {
    every period in periods {
      if period.layout.has(purchase.name) { purchase.arrives <= period.start }
    }
  }
}

// Whether buying is at step-downs, with no lead time, no budget and a swap for each position, and
// each position starts with a priced unit that fits it and hasn't stepped down.
pub spec fn is_well_supplied(request: Request) -> Bool {
  request.buying == (Buying { lead_time: 0, budget: none, due: :step_downs })
    and request.swaps_per_service >= request.positions.size
    and every position in request.positions {
      any unit in request.units {
        position.holds == unit.name
          and unit.price is not none
          and is_allowed(unit, position)
          and not has_stepped_down(request.positions, unit, unit.wear)
      }
    }
}
