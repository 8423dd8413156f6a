import rotation { DateKind, Plan, Request, Stagger, plan }
import ./checks { expect_fullest_legal_layout }
import ./helpers {
  car, daily, directional_car, duty_and_standbys, gap_within, layouts, position, priced, pumps,
  unit,
}
import ./model
import ./sites { random_site, with_buying }

fn staggered(request: Request, gap: Int) -> Plan {
  plan(Request { ..request, goal: :staggered(Stagger { gap }) })
}

fn is_spaced(planned: Plan, units: Int, gap: Int) -> Bool {
  planned.replacements.size == units and planned.smallest_gap() is some(least) and least >= gap
}

test "tires that would wear out together are spaced apart" {
  tires = each(4, 5, 6)
  request = car(tires, each(2, 4), 200)
  gap = each(1, 4, 8)
  expect plan(request).smallest_gap() == 0
  expect is_spaced(staggered(request, gap), tires, gap)
}

// No unit can wear out before period 100, and the last four dates add up to all 500 periods of
// life. So the only answer is 100, 110, 120, 130 and 140.
test "equal positions are staggered by resting a spare, as widely as is possible" {
  names = ["a", "b", "c", "d", "e"]
  positions = names[..4].map(name => position(name, 1, name))
  expect is_spaced(
    staggered(daily(names.map(name => unit(name, 100)), positions, 1, 150), 10),
    5,
    10,
  )
}

test "tires that keep to their own sides are spaced apart" {
  expect is_spaced(staggered(directional_car(200), 4), 4, 4)
}

test "pumps with years of life are spaced apart when most positions are standbys" {
  units = ["a", "b", "c"].map(name => unit(name, 58_334))
  positions = [position("duty", 168, "a"), position("p", 5, "b"), position("q", 5, "c")]
  expect is_spaced(staggered(daily(units, positions, 2, 1500), 12), 3, 12)
}

// One duty position and a standby for each other pump.
fn each_pump_site() -> Request {
  (count, duty, standby) = (each(2, 3, 4), each(168, 720), each(0, 2, 5, 10))
  rates = [duty] + List.filled(count - 1, standby)
  Request { ..pumps(List.filled(count, 30_000), rates, 2), periods: 1200 }
}

// The fewest periods between two pumps wearing out, and between two becoming unfit for duty.
data Gaps { worn_out: Int, unfit: Int }

// `services` has the site as each service finds it.
fn smallest_gaps(services: [Request]) -> Gaps {
  var worn_out = List<Int>(), unfit = List<Int>()
  for day, now in services {
    worn_out.grow_to(now.units.count(pump => model.is_worn_out(now, pump)), day)
    unfit.grow_to(now.units.count(pump => not model.has_life_for(pump, now.positions[0])), day)
  }

  Gaps { worn_out: smallest_step(worn_out), unfit: smallest_step(unfit) }
}

fn smallest_step(days: [Int]) -> Int {
  List.filled_by(days.size - 1, at => days[at + 1] - days[at]).min() else panic("two pumps expire")
}

// Each position, in order, takes the first free pump that has the life for it.
fn run_in_turn(take now: Request) -> List<Request> {
  var services = List<Request>()
  for _ in 0..now.periods {
    services.push(now)
    var placed = List<Int>()
    for place in now.positions {
      for at, edit pump in now.units {
        if placed.has(at) or not model.has_life_for(pump, place) { continue }
        pump.wear += place.rate
        placed.push(at)
        break
      }
    }
  }

  services
}

test "a gap is reached if running the pumps in turn would reach it" {
  request = each_pump_site()
  gap = each(3, 6, 12)
  in_turn = smallest_gaps(run_in_turn(request))
  expect is_spaced(staggered(request, gap), request.units.size, min(gap, in_turn.worn_out))
}

// Spacing the replacements comes first, so this asks for no more than running in turn gives those.
test "pumps become unfit for duty a gap apart, if running them in turn would do that too" {
  var request = each_pump_site()
  in_turn = smallest_gaps(run_in_turn(request))
  gap = each(3, 6, 12)
  if min(in_turn.worn_out, in_turn.unfit) < gap { return }
  request.goal = :staggered(Stagger { gap })
  expect smallest_gaps(model.services(request).map(((now, _)) => now)).unfit >= gap
}

// Wear is in hours, a period is a month, and the standby has a short test run each week.
test "a standby that wears a little doesn't hide that both pumps give out together" {
  units = [unit("a", 20_000), unit("b", 20_000)]
  request = daily(units, [position("duty", 720, "a"), position("standby", 10, "b")], 2, 120)
  periods = staggered(request, 6).periods
  last_duties = ["a", "b"].filter_map(name => periods.find_last_where(p => p.layout[0] == name))
  expect (last_duties[0] - last_duties[1]).abs() >= 6
}

test "a gap that's out of reach still spreads the replacements" {
  expect is_spaced(staggered(car(4, 4, 200), each(20, Int.max_value())), 4, 10)
}

test "a plan that ends before anything wears out already prepares the stagger" {
  expect staggered(car(5, 4, 30), 8).periods == staggered(car(5, 4, 200), 8).periods[..30]
}

test "a stagger survives planning again at every service" {
  var request = car(5, 4, 1), retired = List<Int>()
  for day in 0..130 {
    planned = staggered(request, 5)
    for at, held in planned.periods[0].layout { request.positions[at].holds = held }
    for at, wear in planned.periods[0].wear { request.units[at].wear = wear }
    retired.grow_to(planned.replacements.size, day)
  }

  expect retired.size == 5 and every at in 1..5 { retired[at] - retired[at - 1] >= 5 }
}

test "a stagger with no tries, or no dates in sight, gives the even plan" {
  request = car(5, 4, 30)
  first = each(DateKind.all)
  stagger = each(Stagger { gap: 5, tries: 0, first }, Stagger { gap: 5, look_ahead: 0, first })
  expect plan(Request { ..request, goal: :staggered(stagger) }) == plan(request)
}

test "the largest amounts don't overflow in a stagger" {
  most = 1_000_000_000_000_000
  positions = [position("p", most / 10, "a"), position("q", most / 20, "b")]
  request = daily([unit("a", most), unit("b", most), unit("c", most)], positions, 2, 40)
  stagger = Stagger { gap: Int.max_value(), look_ahead: Int.max_value() }
  expect is_spaced(plan(Request { ..request, goal: :staggered(stagger) }), 3, 3)
}

test "staggering never leaves a position empty that could be filled" {
  var request = model.random_request(u64(each(0..300)))
  request.goal = :staggered(Stagger { gap: 3, tries: 20, first: each(DateKind.all) })
  for (now, layout) in model.services(request) { expect_fullest_legal_layout(now, layout) }
}

test "the dates that come first are never closer, within the gap, than in an even plan" {
  request = Request { ..model.random_request(u64(each(0..300))), periods: 200 }
  first = each(DateKind.all)
  planned = plan(Request { ..request, goal: :staggered(Stagger { gap: 3, first }) })
  expect gap_within(3, planned, first) >= gap_within(3, plan(request), first)
}

test "on larger sites with few tries, the first dates are no closer than in an even plan" {
  request = Request { ..random_site(u64(each(0..40)), 6), periods: 600 }
  first = each(DateKind.all)
  stagger = Stagger { gap: 8, look_ahead: 0, tries: each(1, 25), first }
  planned = plan(Request { ..request, goal: :staggered(stagger) })
  expect gap_within(8, planned, first) >= gap_within(8, plan(request), first)
}

test "with buying, the first dates are no closer than in an even plan, look-ahead included" {
  seed = u64(each(0..60))
  request = Request { ..with_buying(random_site(seed, 4), seed), periods: 40 }
  first = each(DateKind.all)
  stagger = Stagger { gap: 3, look_ahead: 0, tries: 25, first }
  whole = plan(Request { ..request, goal: :staggered(stagger) })
  spaced: DateKind = if model.buys_at_step_downs(request) { :step_downs } else { first }
  expect gap_within(3, whole, spaced) >= gap_within(3, plan(request), spaced)

  short = plan(Request {
    ..request,
    periods: 10,
    goal: :staggered(Stagger { ..stagger, look_ahead: 30 }),
  })

  expect layouts(short.periods) == layouts(whole.periods[..10])
  expect short.purchases == whole.purchases[..short.purchases.size]
}

test "with fewer rotations, the first dates are no closer than in an even plan with as few" {
  seed = u64(each(0..60))
  site = each(random_site(seed, 4), with_buying(random_site(seed, 4), seed))
  request = Request { ..site, periods: 40, rotate_every: [2, 3, 7, 25][Int(seed % 4)] }
  first = each(DateKind.all)
  stagger = Stagger { gap: 3, look_ahead: 0, tries: 25, first }
  whole = plan(Request { ..request, goal: :staggered(stagger) })
  spaced: DateKind = if model.buys_at_step_downs(request) { :step_downs } else { first }
  expect gap_within(3, whole, spaced) >= gap_within(3, plan(request), spaced)

  // The look-ahead goes on with the plan's count of services.
  short = plan(Request {
    ..request,
    periods: 11,
    goal: :staggered(Stagger { ..stagger, look_ahead: 29 }),
  })

  expect layouts(short.periods) == layouts(whole.periods[..11])
}

test "tires are still spaced apart with a rotation at every few services" {
  tires = each(4, 5, 6)
  request = Request { ..car(tires, 4, 200), rotate_every: each(2, 6) }
  gap = each(4, 8)
  expect is_spaced(staggered(request, gap), tires, gap)
}

test "standbys take over in turn between rotations, and so do new ones" {
  pumps_in_turn = duty_and_standbys(400, Stagger { gap: 39, look_ahead: 0, first: :step_downs })
  request = Request { ..pumps_in_turn, rotate_every: each(6, 1000) }
  expect plan(each(request, priced(request, 9000))).smallest_step_down_gap() is some(39..)
}

test "a look-ahead ends once the site has run down, however far off the next rotation is" {
  stagger = Stagger { gap: 8, look_ahead: Int.max_value(), tries: 5 }
  request = Request { ..car(5, 4, 10), goal: :staggered(stagger), rotate_every: Int.max_value() }
  expect plan(request).periods.size == 10
}
