// Plans a plant's pumps twice, first for even wear and then so that they wear out months apart.

import rotation { Period, Position, Request, Stagger, Unit }
import time { Date }

// Wear is in running hours, and a period is three months.
fn plant() -> Request {
  Request {
    units: [
      Unit { name: "A", limit: 9000, wear: 2000 },
      Unit { name: "B", limit: 9000, wear: 1000 },
      Unit { name: "C", limit: 9000 },
      Unit { name: "D", limit: 6000, fits: :only(["assist", "sump"]) },
    ],
    positions: [
      Position { name: "duty", rate: 2000, holds: "A" },
      Position { name: "assist", rate: 1000, holds: "B" },
      Position { name: "sump", rate: 500, holds: "C" },
    ],
    swaps_per_service: 2,
    start: Date { year: 2027, month: 2, day: 1 },
    interval: :months(3),
    periods: 11,
  }
}

fn work(period: Period) -> Text {
  swaps = period.swaps.map(swap => "{swap.unit} to {swap.position}")
  removals = period.removals.map(removal => "{removal.unit} out of {removal.position}")
  shortages = period.shortages.map(position => "{position} EMPTY")
  all = removals + swaps + shortages
  if all.is_empty() { "no change" } else { all.join(", ") }
}

fn print_plan(title: Str, request: Request) {
  plan = rotation.plan(request)
  Console.print(title)
  Console.print("service   {request.units.map(unit => unit.name.pad_start(6)).join("")}  work")
  for period in plan.periods {
    wear = period.wear.map(hours => "{hours}".pad_start(6)).join("")
    Console.print("{period.start}{wear}  {work(period)}")
  }

  for replacement in plan.replacements {
    Console.print("Replace {replacement.unit} on {replacement.date}.")
  }

  if plan.first_shortage() is some(date) { Console.print("The first shortage is on {date}.") }
}

fn main() {
  print_plan("Even wear, with the hours at the end of each period", plant())
  Console.print("")
  print_plan("Two periods apart", Request { ..plant(), goal: :staggered(Stagger { gap: 2 }) })
}
