// Works out the purchases from the dates on which a finished plan's units fall due.
//
// The planner had to buy as it went, to have units to plan with. This trusts none of that, and
// refuses a plan whose new units aren't just those that the dates call for.

import time { Date }
import ./inputs { Buying, Request, Unit }
import ./outputs { Milestone, Purchase }
import ./rules

pub data Account {
  purchases: List<Purchase> = [],
  total_cost: Int = 0,
  passed_over: List<Milestone> = [],
}

// How the planner's new units differed from those that are called for.
pub type Mismatch = too_few | too_many | wrong_unit

// `units` are the request's, and then the new ones.
pub fn record(request: Request, units: [Unit], dates: [Date], due: [Milestone]) -> Account {
  proved require rules.are_service_dates(request, dates), rules.are_listed_once(due)
  proved require rules.are_units_distinct(units),
    units.size >= request.units.size,
    units[..request.units.size] == request.units
  claim if succeeds {
    rules.buys_by_the_rules(
      request, units, due, result.purchases, result.total_cost, result.passed_over,
    )
  }

  account = if request.buying is some(buying) {
    settle(request, buying, units, dates, due)
  } else {
    Account {}
  }

  if units.size != request.units.size + account.purchases.size { fail Mismatch.too_many }
  account
}

fn settle(
  request: Request,
  buying: Buying,
  units: [Unit],
  dates: [Date],
  due: [Milestone],
) -> Account {
  proved require request.buying == buying, rules.are_service_dates(request, dates)
  proved require rules.are_listed_once(due), rules.are_units_distinct(units)
  claim if succeeds { result.settles(request, buying, units, due) }

  var account = Account {}
  for at, milestone in due {
    invariant account.settles(request, buying, units, due[..at])

    owned = units[..request.units.size + account.purchases.size]
    worn = owned.first_where(unit => unit.name == milestone.unit) else fail Mismatch.too_many
    price = worn.renewal_price(buying.due, request.positions) else continue
    if not buying.can_afford(account.total_cost, price) {
      account.passed_over.push(milestone)
      continue
    }

    elapsed = dates.find(milestone.date) else panic("units fall due on service dates")
    ordered = max(elapsed - buying.lead_time, 0)
    arrives = dates[ordered + buying.lead_time]

    new = units.get(owned.size) else fail Mismatch.too_few
    if new != (Unit { ..worn, name: new.name, wear: 0, arrives }) { fail Mismatch.wrong_unit }
    account.purchases.push(Purchase {
      name: new.name,
      for_unit: worn.name,
      ordered: dates[ordered],
      arrives,
      price,
    })

    account.total_cost += price
  }

  account
}

spec fn Account.settles(
  self,
  request: Request,
  buying: Buying,
  units: [Unit],
  due: [Milestone],
) -> Bool {
  @total_cost == @purchases.sum(purchase => purchase.price)
    and @total_cost <= (buying.budget else @total_cost)
    and rules.buys_only_for_due(request, buying, due, @purchases)
    and rules.settles_each_due(buying, request.positions, units, due, @purchases, @passed_over)
    and rules.passes_over_only_unaffordable(buying, units, due, @total_cost, @passed_over)
    and every at, purchase in @purchases {
      units.get(request.units.size + at) is some(new)
        and rules.is_bought_by(purchase, units[..request.units.size + at], new)
    }
}
