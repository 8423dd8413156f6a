// With step-downs first, one duty position and standbys, a plan has to do as well as running the
// pumps in turn. The first position is the duty.

import random
import rotation { Request, Stagger, Unit, plan }
import ./helpers { priced, pumps }
import ./model

fn reaches(request: Request, gap: Int, tries: Int? = none) -> Bool {
  stagger = Stagger { gap, look_ahead: 0, tries, first: :step_downs }
  planned = plan(Request { ..request, goal: :staggered(stagger) })
  planned.step_downs.size == request.units.size
    and (planned.smallest_step_down_gap() else gap) >= gap
}

// Each pump is on duty until it steps down, and a standby that has no usable pump takes the first
// that's free. Returns the fewest periods between two step-downs, unless that takes too many swaps.
fn gap_in_turn(take now: Request, given: [Int]) -> Int? {
  var days = List<Int>(), order = copy given
  for day in 0..=now.periods {
    for at, pump in copy now.units {
      new = Unit { ..pump, name: "u{now.units.size}", wear: 0 }
      if pump.price is not none
          and model.has_stepped_down(now, pump)
          and not model.has_stepped_down(now, new) {
        now.units[at].price = none
        order.push(now.units.size)
        now.units.push(new)
      }
    }

    days.grow_to(now.units.count(pump => model.has_stepped_down(now, pump)), day)
    next = order.first_where(at => model.has_life_for(now.units[at], now.positions[0])) else break
    usable = order.filter(at => not model.is_worn_out(now, now.units[at])).map(at => "u{at}")
    var layout: List<Text?> = now.positions.map(place => place.holds)
    for edit held in layout {
      if held is some(name) and (name == "u{next}" or not usable.has(name)) { held = none }
    }

    layout[0] = "u{next}"
    for at in 1..layout.size {
      if layout[at] is none {
        layout[at] = usable.first_where(name => not layout.has(name))
      }
    }

    if model.swap_count(now, layout) > now.swaps_per_service { return none }
    for at, edit place in now.positions {
      place.holds = layout[at]
      for edit pump in now.units {
        if place.holds == pump.name { pump.wear += place.rate }
      }
    }
  }

  days.retain(day => day > 0)
  List.filled_by(max(days.size - 1, 0), at => days[at + 1] - days[at]).min()
}

// The pumps may be alike or not, and some may be spares or unfit for duty already.
fn random_pumps(seed: u64) -> Request {
  var rng = random.new(seed)
  life = rng.between(1000, 3000)
  spread = [1, 100, 1000][rng.below(3)]
  var lives = List.filled_by(rng.between(2, 6), _ => life - rng.below(spread))
  if rng.below(4) == 0 { lives.push(rng.below(100)) }
  standbys = max(lives.size - 1 - rng.below(3), 0)
  pumps(lives, [100] + List.filled(standbys, rng.below(4)), [2, 2, 3, 9][rng.below(4)])
}

test "any gap is reached that running the pumps in turn would reach" {
  request = random_pumps(u64(each(0..250)))
  listed = List.filled_by(request.units.size, at => at)
  orders = [listed, listed.sorted_by(at => request.units[at].limit)]
  gap = orders.filter_map(order => gap_in_turn(request, order)).max() else return
  expect reaches(request, max(gap, 1), tries: 60)
}

test "with buying, any gap is reached that running old and new pumps in turn would reach" {
  var request = priced(random_pumps(u64(each(0..250))), 1)
  request.periods *= 3
  listed = List.filled_by(request.units.size, at => at)
  orders = [listed, listed.sorted_by(at => request.units[at].limit)]
  gap = orders.filter_map(order => gap_in_turn(request, order)).max() else return
  stagger = Stagger { gap: max(gap, 1), look_ahead: 0, tries: 60, first: :step_downs }
  planned = plan(Request { ..request, goal: :staggered(stagger) })
  expect planned.smallest_step_down_gap() is some(least) and least >= gap
}

// A single period on duty out of turn would cost each of these one period of its gap.
test "the right pump takes over, though another could with fewer swaps" {
  expect reaches(pumps([20_000; 4], [500, 1, 1], 2), 39)
  expect reaches(pumps([20_000; 4], [500, 5, 5, 1], 2), 39)
  expect reaches(pumps([10_156, 5926, 10_105], [100, 2, 2], 2), 98)
}

test "scrap doesn't keep the pump with the least life from going first" {
  expect reaches(pumps([10_156, 5926, 10_105, 0], [100, 2, 2], 2), 98)
}

test "the pumps in the harshest standbys go first, and a turn that's begun isn't cut short" {
  expect reaches(pumps([14_002; 4], [720, 40, 0, 40], 2), 17)
  expect reaches(pumps([12_241; 3], [720, 10, 1], 2), 16)
}

test "one swap is enough to run the pumps in turn" {
  expect reaches(pumps([20_000; 3], [500, 2, 2], 1), 39)
  expect reaches(pumps([20_000; 5], [500, 0], 1), 40)
}
