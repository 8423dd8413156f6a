// What many tests expect of a service. `now` is the request as the service finds it, and `layout`
// is what it chose, as `model.services` gives them.

import rotation { Request }
import ./flow
import ./model

// This tries every layout, so the site must be small.
pub fn expect_fullest_legal_layout(now: Request, layout: [Text?]) {
  legal = model.legal_layouts(now)
  expect legal.has(layout)
  expect legal.map(other => model.filled(other)).max() == model.filled(layout)
}

// Each unit in use has arrived and isn't worn out, and no legal layout fills more positions.
pub fn expect_fullest(now: Request, layout: [Text?]) {
  expect now.units.all(used => not layout.has(used.name) or model.is_usable(now, used))
  expect not flow.can_fill(now, model.filled(layout) + 1)
}

// Nor does any that's as full serve harsher rates. Only a rotation has to meet this.
pub fn expect_fullest_and_harshest(now: Request, layout: [Text?]) {
  expect_fullest(now, layout)
  expect model.filled_rates(now, layout) == flow.harshest_rates(now, model.filled(layout))
}
