// A model for larger sites. It asks the graph library's minimum-cost flow, which shares no code
// with the planner, what the first service of a request could do.

import graph { Network }
import rotation { Request }
import ./model

data Edge { from: Int, to: Int, capacity: Int = 1, swaps: Int = 0 }

// Whether some legal layout fills `total` positions.
pub fn can_fill(request: Request, total: Int) -> Bool {
  // The nodes are the positions, then the units, and then these.
  source = request.positions.size + request.units.size
  sink = source + 1
  var edges = List<Edge>()
  for index, unit in request.units {
    if model.is_worn_out(request, unit) { continue }
    node = request.positions.size + index
    edges.push(Edge { from: source, to: node })
    for at, position in request.positions {
      if model.has_life_for(unit, position) {
        edges.push(Edge { from: node, to: at, swaps: Int(position.holds != unit.name) })
      }
    }
  }

  for at in 0..request.positions.size { edges.push(Edge { from: at, to: sink }) }

  network = Network.from_edges(sink + 1, edges.map(edge => (edge.from, edge.to)))
    else panic("each edge joins two nodes")
  costs = edges.map(edge => u32(edge.swaps))
  found = network.min_cost_flow(source, sink, edges.map(edge => u32(edge.capacity)), costs, total)
  found.total == total and found.cost(costs) <= request.swaps_per_service
}

test "the flow agrees with trying every layout" {
  request = model.random_request(u64(each(0..500)))
  most = try model.legal_layouts(request).map(layout => model.filled(layout)).max()
  expect can_fill(request, most) and not can_fill(request, most + 1)
}
