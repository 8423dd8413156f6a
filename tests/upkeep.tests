// What a service between rotations may move.

import random
import rotation { Position, Request, Unit, plan }
import ./checks { expect_fullest, expect_fullest_legal_layout }
import ./helpers { daily, goals, layouts, on, position, unit }
import ./model
import ./sites { random_site, with_buying }

// Puts off the work of filling the positions until the second day. Each empty one gets a unit that
// only lasts a period, and the spares arrive a day late.
fn put_off(take request: Request) -> Request {
  for edit spare in request.units {
    if not request.positions.any(place => place.holds == spare.name) { spare.arrives = on("01-02") }
  }

  for edit place in request.positions {
    if place.holds is not none { continue }
    place.holds = place.name
    request.units.push(unit(place.name, place.rate, fits: :only([place.name])))
  }

  request
}

// Returns the layout that a service between rotations chooses, if it finds these units and
// positions. The working units must be where even wear wants them.
fn after_upkeep(take units: List<Unit>, take positions: List<Position>, swaps: Int) -> Text {
  periods = plan(Request { ..put_off(daily(units, positions, swaps, 2)), rotate_every: 2 }).periods
  expect periods[0].swaps.is_empty() and periods[0].shortages.is_empty()
  layouts(periods[1..])
}

fn fitting(name: Str, positions: Str, limit: Int = 99) -> Unit {
  unit(name, limit, fits: :only(positions.words().map(word => copy word)))
}

test "a unit isn't moved across or down so that a gentler position can be the empty one" {
  units = [fitting("a", "p q"), fitting("b", "q r")]
  positions = [position("p", 5), position("q", each(5, 9), "a"), position("r", 1, "b")]
  expect after_upkeep(units, positions, each(1, 2, 9)) == "-ab"
}

test "units move up one after another, as far as the allowance lets them" {
  units = [fitting("a", "p q"), fitting("b", "q r")]
  positions = [position("p", 9), position("q", 5, "a"), position("r", 1, "b")]
  expect after_upkeep(units, positions, 1) == "a-b"
  expect after_upkeep(units, positions, 2) == "ab-"
}

test "a unit doesn't move up to a position that a spare can fill, unless that saves a shortage" {
  units = [fitting("a", "p r"), fitting("s", "p q")]
  positions = [position("p", 9), position("q", 5), position("r", 1, "a")]
  expect after_upkeep(units, positions, 3) == "s-a"
  expect after_upkeep(units + [fitting("t", "r")], positions, 3) == "ast"
}

test "a unit moves up once the spares have run out" {
  positions = [position("p", 9), position("q", 5), position("r", 1, "a")]
  expect after_upkeep([unit("a", 99), unit("s", 50)], positions, 2) == "sa-"
}

test "a unit is moved across or down if a position would otherwise be short" {
  units = [fitting("a", "p q"), fitting("s", "q")]
  positions = [position("p", 5), position("q", each(5, 9), "a")]
  expect after_upkeep(units, positions, 2) == "as"

  // It isn't changed for the spare to make a start on that.
  expect after_upkeep(units, positions, 1) == "-a"
}

test "no unit is moved across or down if moving others up does as well, even with more swaps" {
  units = [fitting("a", "p q"), fitting("b", "p r"), fitting("c", "r t"), fitting("s", "q t")]
  positions = [
    position("p", 5),
    position("q", 5, "a"),
    position("r", 3, "b"),
    position("t", 1, "c"),
  ]
  expect after_upkeep(units, positions, 3) == "bacs"
  expect after_upkeep(units, positions, 2) == "asbc"
}

test "if making room for a spare can fill just one of two positions, it fills the harsher" {
  units = [fitting("a", "p q"), fitting("b", "r t"), fitting("s", "q t")]
  positions = [position("q", 9, "a"), position("p", 9), position("r", 3), position("t", 20, "b")]
  expect after_upkeep(units, positions, each(2, 9)) == "sa-b"
}

fn arriving(spare: Unit) -> Unit { Unit { ..spare, arrives: on("01-02") } }

test "a unit that makes room for a spare goes to the harshest position that's empty" {
  units = [
    fitting("a", "p q", 100),
    fitting("b", "p", 8),
    fitting("c", "q r t", 100),
    arriving(fitting("s", "r", 100)),
  ]
  positions = [
    position("p", 8, "b"),
    position("q", 5, "a"),
    position("r", 5, "c"),
    position("t", 0),
  ]
  periods = plan(Request { ..daily(units, positions, each(3, 4, 99), 6), rotate_every: 6 }).periods
  expect layouts(periods) == "bac- acs- acs- acs- acs- acs-"
  expect periods.map(period => period.swaps.size + period.removals.size) == [0, 3, 0, 0, 0, 0]
  expect periods[5].wear == [45, 8, 30, 25]
}

test "a unit makes room for a spare only if the service has the swaps for both" {
  units = [unit("a", 100), unit("b", 5), arriving(fitting("s", "p", 100))]
  positions = [position("p", 5, "a"), position("q", 5, "b")]
  (swaps, expected) = each((2, "ab sa sa"), (1, "ab a- a-"))
  planned = plan(Request { ..daily(units, positions, swaps, 3), rotate_every: 6 })
  expect layouts(planned.periods) == expected
}

test "with one swap, a unit only makes room for a spare at a rotation" {
  units = [unit("a", 100), unit("b", 5), arriving(fitting("s", "p", 100))]
  request = daily(units, [position("p", 5, "a"), position("q", 5, "b")], 1, 8)
  seldom = plan(Request { ..request, rotate_every: 6 }).periods
  expect layouts(seldom) == "ab a- a- a- a- a- s- sa" and seldom[7].wear == [35, 5, 10]

  often = plan(request).periods
  expect layouts(often) == "ab s- sa sa sa sa sa sa" and often[7].wear == [35, 5, 35]
}

test "the freshest spares go in, and the freshest of those to the harshest position" {
  units = [unit("s", 50), unit("t", 70), unit("u", 60)]
  expect after_upkeep(units, [position("p", 1), position("q", 5)], 9) == "ut"
}

test "the freshest spare takes the position that a unit moves up from" {
  units = [unit("a", 99), fitting("s", "q r", 50), fitting("t", "q r", 70)]
  positions = [position("p", 9), position("q", 5, "a"), position("r", 1)]
  expect after_upkeep(units, positions, 9) == "ats"
}

test "the freshest standby takes over duty, whether or not a spare can stand by for it" {
  positions = [position("p", 9), position("q", 1, "a"), position("r", 1, "b")]
  spare = fitting("s", "q r", 50)
  expect after_upkeep([unit("a", 70), unit("b", 90), spare], positions, 2) == "bas"
  expect after_upkeep([unit("a", 90), unit("b", 70), spare], positions, 2) == "asb"
  expect after_upkeep([unit("a", 70), unit("b", 90)], positions, 2) == "ba-"
}

test "between rotations, the gentlest standby is left empty, though another is fresher" {
  positions = [position("p", 9), position("q", 2, "a"), position("r", 1, "b")]
  expect after_upkeep([unit("a", 90), unit("b", 70)], positions, 2) == "ba-"
}

// A site with many empty positions to fill on its second day, and units that only fit some.
fn disrupted_site(seed: u64) -> Request {
  var rng = random.new(seed)
  size = rng.between(3, 5)
  names = List.filled_by(size, at => "p{at}")
  units = List.filled_by(rng.between(2, size + 1), at => {
    unit(
      "u{at}",
      rng.between(20, 99),
      fits: :only(names.filter(name => name == "p{at}" or rng.below(5) < 2)),
    )
  })

  positions = List.filled_by(size, at => {
    position(
      names[at],
      rng.between(1, 4),
      if rng.below(2) == 0 { units.get(at)?.name } else { none },
    )
  })

  put_off(daily(units, positions, rng.between(1, size), 3))
}

// Each service between rotations, with the request as it finds it.
fn upkeeps(site: Request, seed: u64) -> List<(Request, List<Text?>)> {
  var request = if seed % 2 == 0 { with_buying(site, seed) } else { site }
  request.goal = goals[Int(seed % 3)]
  request.rotate_every = [2, 3, 4, 6, 1000][Int(seed % 5)]

  var found = List<(Request, List<Text?>)>()
  for at, service in model.services(request) {
    if at % request.rotate_every != 0 { found.push(service) }
  }

  found
}

fn can_serve(now: Request, each_unit: Unit, place: Position) -> Bool {
  model.is_usable(now, each_unit) and model.has_life_for(each_unit, place)
}

// The positions whose units could stay for another period.
fn working(now: Request) -> List<Position> {
  now.positions.filter(place => {
    now.units.any(held => place.holds == held.name and can_serve(now, held, place))
  })
}

fn spares(now: Request) -> List<Unit> {
  homes = working(now)
  now.units.filter(spare => not homes.any(home => home.holds == spare.name))
}

// Whether each working unit stays where it is, or moves up to a position that no spare can fill.
// The spares go to the harshest first, so one doesn't count if it has a position that's as harsh.
fn keeps_to_the_rule(now: Request, layout: [Text?]) -> Bool {
  working(now).all(home => {
    place = now.positions[layout.find(home.holds) else return false]
    place == home
      or (place.rate > home.rate and not spares(now).any(spare => {
        is_taken = layout.find(spare.name) is some(at) and now.positions[at].rate >= place.rate
        can_serve(now, spare, place) and not is_taken
      }))
  })
}

fn moves_where_a_spare_could_serve(now: Request, layout: [Text?]) -> Bool {
  working(now).any(home => {
    place = now.positions[layout.find(home.holds) else return false]
    place != home and spares(now).any(spare => can_serve(now, spare, place))
  })
}

// Whether any unit in a layout could serve in a harsher position that's empty.
fn can_move_up(now: Request, layout: [Text?]) -> Bool {
  any at, place in now.positions {
    layout[at] is none and now.units.any(used => {
      layout.find(used.name) is some(from)
        and now.positions[from].rate < place.rate
        and can_serve(now, used, place)
    })
  }
}

test "between rotations, working units only stay or move up, unless that would fill fewer" {
  seed = u64(each(0..600))
  site = each(model.random_request(seed), random_site(seed, 4), disrupted_site(seed))
  for (now, layout) in upkeeps(site, seed) {
    expect_fullest_legal_layout(now, layout)

    allowed = model.legal_layouts(now).filter(other => {
      model.filled(other) == model.filled(layout) and keeps_to_the_rule(now, other)
    })

    if allowed.is_empty() { continue }
    expect allowed.has(layout)
    for other in allowed {
      if not moves_where_a_spare_could_serve(now, other) {
        expect model.filled_rates(now, layout) >= model.filled_rates(now, other)
      }
    }

    if model.swap_count(now, layout) < now.swaps_per_service { expect not can_move_up(now, layout) }
  }
}

// A site whose spares arrive on its second day, and each fit one position. So working units often
// have to make room for them.
fn cramped_site(seed: u64, most_positions: Int) -> Request {
  var rng = random.new(seed), units = List<Unit>(), positions = List<Position>()
  names = List.filled_by(rng.between(4, most_positions), at => "p{at}")
  rates = names.map(_ => rng.between(1, 4))
  for at, name in names {
    positions.push(position(name, rates[at]))
    if rng.below(5) < 2 { continue }

    // These limits give the first rotation little reason to move anything.
    fits = names.filter(other => other == name or rng.below(names.size) < 2)
    units.push(unit("u{at}", 20 * rates[at], fits: :only(fits)))
    positions[at].holds = "u{at}"
    if rng.below(2) == 0 { units.push(fitting("s{at}", name)) }
  }

  request = put_off(daily(units, positions, rng.between(2, names.size), 3))
  Request { ..request, rotate_every: 3 }
}

test "no unit is put into a position while a harsher one where it could serve is left empty" {
  seed = u64(each(0..1500))
  services = model.services(cramped_site(seed, 12))[1..] + upkeeps(random_site(seed, 6), seed)
  for (now, layout) in services {
    for used in now.units {
      place = now.positions[layout.find(used.name) else continue]
      if place.holds == used.name { continue }
      for at, other in now.positions {
        if layout[at] is none and can_serve(now, used, other) { expect other.rate <= place.rate }
      }
    }
  }
}

fn moved_across_or_down(now: Request, layout: [Text?]) -> List<Position> {
  working(now).filter(home => {
    place = now.positions[layout.find(home.holds) else return true]
    place != home and place.rate <= home.rate
  })
}

test "each unit that's moved across or down has to be, to fill as many positions" {
  for (now, layout) in model.services(cramped_site(u64(each(0..1500)), 8))[1..] {
    moved = moved_across_or_down(now, layout)
    if moved.is_empty() { continue }
    for other in model.legal_layouts(now) {
      if model.filled(other) < model.filled(layout) { continue }
      instead = moved_across_or_down(now, other)
      if instead.all(home => moved.has(home)) { expect instead == moved }
    }
  }
}

// Whether another choice of spares would serve the same rates, and give fresher ones harsher
// positions.
fn misses_a_fresher_spare(now: Request, layout: [Text?]) -> Bool {
  model.legal_layouts(now).any(other => {
    model.filled_rates(now, other) == model.filled_rates(now, layout)
      and working(now).all(home => other.find(home.holds) == layout.find(home.holds))
      and model.life_times_rate(now, other) > model.life_times_rate(now, layout)
  })
}

// This holds for these seeds, but not for every site with one swap, as seed 1973 shows below.
test "between rotations, even wear chooses the freshest spares on these sites" {
  request = Request { ..disrupted_site(u64(each(0..600))), rotate_every: 3 }
  for (now, layout) in model.services(request)[1..] {
    expect not misses_a_fresher_spare(now, layout)
  }
}

// README.md gives this as a limit. The fresher spare fits another empty position of the same rate.
test "between rotations with one swap, even wear can miss a fresher spare" {
  request = Request { ..disrupted_site(1973), rotate_every: 3 }
  expect request.swaps_per_service == 1
  expect model.services(request)[1..].any(((now, layout)) => misses_a_fresher_spare(now, layout))
}

test "between rotations, a large site fills all it can, and takes no working unit out of use" {
  seed = u64(each(0..300))
  for (now, layout) in upkeeps(random_site(seed, 16), seed) {
    expect_fullest(now, layout)
    expect working(now).all(home => layout.has(home.holds))
    if working(now) == now.positions { expect model.swap_count(now, layout) == 0 }
  }
}
