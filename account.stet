// Works out the purchases from the dates on which a finished plan's units fall due.
//
// The planner had to buy as it went, to have units to plan with. This trusts none of that, and
// refuses a plan whose new units aren't just those that the dates call for.

import time { Date }
import ./inputs { Request, Unit }
import ./outputs { Milestone, Purchase }

pub data Account {
  purchases: List<Purchase> = [],
  total_cost: Int = 0,
  passed_over: List<Milestone> = [],
}

// How the planner's new units differed from those that are called for.
pub type Mismatch = too_few | too_many | wrong_unit

// `units` are the request's, and then the new ones. `dates` are those of the services, up to the
// plan's end or the lead time's, whichever is later.
pub fn record(request: Request, units: [Unit], dates: [Date], due: [Milestone]) -> Account {
  var account = Account {}
  for milestone in due {
    buying = request.buying else break
    worn = units.first_where(unit => unit.name == milestone.unit) else panic("it's a unit's date")
    price = worn.renewal_price(buying.due, request.positions) else continue
    if not buying.can_afford(account.total_cost, price) {
      account.passed_over.push(milestone)
      continue
    }

    elapsed = dates.find(milestone.date) else panic("units fall due on service dates")
    ordered = max(elapsed - buying.lead_time, 0)
    arrives = dates[ordered + buying.lead_time]

    new = units.get(request.units.size + account.purchases.size) else fail Mismatch.too_few
    if new != (Unit { ..worn, name: new.name, wear: 0, arrives }) { fail Mismatch.wrong_unit }
    account.purchases.push(Purchase {
      name: new.name,
      for_unit: worn.name,
      ordered: dates[ordered],
      arrives,
      price,
    })

    account.total_cost += price
  }

  if units.size != request.units.size + account.purchases.size { fail Mismatch.too_many }
  account
}
