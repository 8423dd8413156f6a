import ../tests/sites { random_site }
import ./turns { likely_orders }

fn rates_served(plant: Site, layout: Layout) -> List<Int> {
  plant.harshest_first.filter(at => layout[at] is not none).map(at => plant.rates[at])
}

// A plan only runs its units in turn where that wins the search, so other tests seldom reach it.
test "running the units in turn serves the same rates as even wear, on sites of many shapes" {
  request = random_site(u64(each(0..300)), 12)
  plant = Site.new(request)
  even = Policy.even(plant)
  duties = plant.harshest_first.first_items(1)
  for order in likely_orders(plant, State.new(request), even.measure, duties) {
    in_turn = Policy { ..even, method: :in_turn(order) }
    var state = State.new(request)
    for _ in 0..request.periods {
      layout = next_layout(plant, state, in_turn)
      expect rates_served(plant, layout) == rates_served(plant, next_layout(plant, state, even))
      state.advance(plant, layout)
    }
  }
}
