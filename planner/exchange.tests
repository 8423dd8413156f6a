// A service refuses a bad move without a word, so these look at what the searches propose.

import ./fill { fill }
import ./site { Site, State }
import ../tests/model
import ../tests/sites { random_site }

test "each move is legal, and has just the gain and the swaps that it says" {
  for (now, _) in model.services(random_site(u64(each(0..300)), 24)) {
    (plant, state) = (Site.new(now), State.new(now))
    var service = Service.new(plant, state, state.lives)
    fill(edit service)
    while best_move(service) is some(move) {
      (score, swaps_left) = service.standing()
      if move.swaps > swaps_left {
        is_begun = service.try_place([move.first])
        expect is_begun and now.swaps_per_service == 1
        break
      }

      is_placed = service.try_place(move.placements())
      expect is_placed and service.standing() == (score + move.gain, swaps_left - move.swaps)
      expect service.standing() > (score, swaps_left)
    }
  }
}

test "each cycle is legal and raises the score, given the swaps for it" {
  var request = random_site(u64(each(0..300)), 24)
  request.swaps_per_service = request.positions.size
  for (now, _) in model.services(request) {
    (plant, state) = (Site.new(now), State.new(now))
    var service = Service.new(plant, state, state.lives)
    fill(edit service)
    while find_cycle(service) is some(placements) {
      (score, _) = service.standing()
      is_placed = service.try_place(placements)
      expect is_placed and service.standing().0 > score
    }
  }
}
