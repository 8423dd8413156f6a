// Turns the planner's indexes back into names, and proves that the rules mean the same in both.

import time { Date }
import ../inputs { Request, Unit }
import ../rules
import ./site { Site, State, swap_count }

pub fn names_in(units: [Unit], layout: [Int?]) -> List<Text?> {
  claim are_names_of(units, layout, result)

  layout.map(held => held.map(unit => units[unit].name))
}

// Returns the first of "new 1", "new 2" and so on that no unit has. The last `bought` units were
// named this way.
pub fn next_name(units: [Unit], bought: Int) -> Text {
  claim every unit in units { unit.name != result }

  for number in (bought + 1)..=(units.size + 1) {
    name = "new {number}"
    if not units.any(unit => unit.name == name) { return name }
  }

  panic("the units can't have more names than there are units")
}

pub spec fn are_names_of(units: [Unit], layout: [Int?], names: [Text?]) -> Bool {
  names.size == layout.size and every at, held in layout {
    if held is some(unit) {
      0 <= unit < units.size and names[at] == units[unit].name
    } else {
      names[at] is none
    }
  }
}

// Whether `state` is where a period in each of these layouts leaves the request's units.
pub spec fn is_state_after(request: Request, layouts: [List<Text?>], state: State) -> Bool {
  are_names_of(request.units, state.layout, rules.last_layout(request, layouts))
    and state.elapsed == layouts.size
    and state.layout.size == request.positions.size
    and state.lives.size == request.units.size
    and every index, unit in request.units {
      state.lives[index] == unit.limit - rules.wear_from(request, layouts)[index]
    }
}

pub proof fn allowed_is_legal(
  request: Request,
  site: Site,
  date: Date,
  layouts: [List<Text?>],
  state: State,
  layout: [Int?],
  names: [Text?],
) {
  require rules.are_units_distinct(request.units), site.describes(request)
  require is_state_after(request, layouts, state), are_names_of(request.units, layout, names)
  require site.allows(state, layout)
  require rules.is_service_date(request.start, request.interval, layouts.size, date)
  claim rules.is_legal(
    request,
    date,
    rules.last_layout(request, layouts),
    rules.wear_from(request, layouts),
    names,
  )
  claim every index, unit in request.units {
    site.wear_in(layout, index) == rules.wear_in(request.positions, names, unit.name)
  }
}

pub proof fn staying_means_the_same(
  request: Request,
  site: Site,
  layouts: [List<Text?>],
  state: State,
) {
  require rules.are_units_distinct(request.units), site.describes(request)
  require is_state_after(request, layouts, state)
  claim if site.holds_have_arrived(state)
      and rules.can_all_stay(
        request,
        rules.last_layout(request, layouts),
        rules.wear_from(request, layouts),
      ) {
    site.can_all_stay(state)
  }
}

// A unit with a new name is in none of the layouts so far, so it hasn't worn, and they stay legal.
pub proof fn spare_changes_nothing(
  before: Request,
  after: Request,
  new: Unit,
  dates: [Date],
  layouts: [List<Text?>],
) {
  require after == (Request { ..before, units: after.units }), after.units == before.units + [new]
  require every unit in before.units { unit.name != new.name }
  require rules.are_legal(before, dates, layouts)
  claim rules.are_legal(after, dates, layouts)
  claim if rules.keep_good_layouts(before, layouts) { rules.keep_good_layouts(after, layouts) }
  claim rules.wear_from(after, layouts) == rules.wear_from(before, layouts) + [new.wear]

  prove every layout in layouts { not layout.has(new.name) }
}
