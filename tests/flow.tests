// A model for larger sites. It asks the graph library's minimum-cost flow, which shares no code
// with the planner, what the first service of a request could do.

import graph { Network }
import rotation { Request }
import ./model

data Edge { from: Int, to: Int, capacity: Int = 1, swaps: Int = 0 }

// Whether some legal layout fills `total` positions, which include one for each of the `needed`
// rates.
pub fn can_fill(request: Request, total: Int, needed: [Int] = []) -> Bool {
  // The nodes are the positions, the units, these three, and then the rates.
  source = request.positions.size + request.units.size
  sink = source + 1
  any_rate = source + 2
  var edges = List<Edge>()
  for index, unit in request.units {
    if not model.is_usable(request, unit) { continue }
    node = request.positions.size + index
    edges.push(Edge { from: source, to: node })
    for at, position in request.positions {
      if model.has_life_for(unit, position) {
        edges.push(Edge { from: node, to: at, swaps: Int(position.holds != unit.name) })
      }
    }
  }

  rates = Set.of(request.positions.map(position => position.rate)).keys()
  for index, rate in rates {
    node = any_rate + 1 + index
    for at, position in request.positions {
      if position.rate == rate { edges.push(Edge { from: at, to: node }) }
    }

    edges.push(Edge { from: node, to: sink, capacity: needed.count(other => other == rate) })
    edges.push(Edge { from: node, to: any_rate, capacity: total })
  }

  edges.push(Edge { from: any_rate, to: sink, capacity: total - needed.size })

  network = Network.from_edges(any_rate + 1 + rates.size, edges.map(edge => (edge.from, edge.to)))
    else panic("each edge joins two nodes")
  costs = edges.map(edge => u32(edge.swaps))
  found = network.min_cost_flow(source, sink, edges.map(edge => u32(edge.capacity)), costs, total)
  found.total == total and found.cost(costs) <= request.swaps_per_service
}

// The harshest rates that a legal layout can serve with `total` positions filled, harshest first.
pub fn harshest_rates(request: Request, total: Int) -> List<Int> {
  var chosen = List<Int>()
  for rate in request.positions.map(position => Int(position.rate)).sorted().reversed() {
    if chosen.size < total and can_fill(request, total, chosen + [rate]) { chosen.push(rate) }
  }

  chosen
}

test "the flow agrees with trying every layout" {
  request = model.random_request(u64(each(0..500)))
  served = model.legal_layouts(request).map(layout => model.filled_rates(request, layout))
  most = try served.map(rates => rates.size).max()
  expect can_fill(request, most) and not can_fill(request, most + 1)
  expect served.filter(rates => rates.size == most).max() == harshest_rates(request, most)
}
