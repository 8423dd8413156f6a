// A service refuses a bad move without a word, so these look at what the searches propose.

import ./fill { fill_most_then_harshest }
import ./measure { Measure }
import ./site { Site, State }
import ../tests/model
import ../tests/sites { random_site }

test "each move is legal, and has just the gain and the swaps that it says" {
  for (now, _) in model.services(random_site(u64(each(0..300)), 24)) {
    (plant, state) = (Site.new(now), State.new(now))
    measure = Measure.as_given(plant)
    var service = Service.new(plant, state, state.lives, measure)
    fill_most_then_harshest(edit service)
    while best_move(service) is some(move) {
      (score, swaps_left) = service.standing()
      if move.swaps > swaps_left {
        is_begun = service.try_place([move.first])
        expect is_begun and now.swaps_per_service == 1
        break
      }

      is_placed = service.try_place(move.placements())
      expect is_placed and service.standing() == (score + move.gain, swaps_left - move.swaps)
      expect service.standing() > (score, swaps_left)
    }
  }
}

test "each cycle is legal and raises the score, given the swaps for it" {
  var request = random_site(u64(each(0..300)), 24)
  request.swaps_per_service = request.positions.size
  for (now, _) in model.services(request) {
    (plant, state) = (Site.new(now), State.new(now))
    measure = Measure.as_given(plant)
    var service = Service.new(plant, state, state.lives, measure)
    fill_most_then_harshest(edit service)
    while find_cycle(service) is some(placements) {
      (score, _) = service.standing()
      is_placed = service.try_place(placements)
      expect is_placed and service.standing().0 > score
    }
  }
}

test "no trade, spare or relay upward gains more for each swap than the move that's chosen" {
  for (now, _) in model.services(random_site(u64(each(0..150)), 8)) {
    (plant, state) = (Site.new(now), State.new(now))
    measure = Measure.as_given(plant)
    var service = Service.new(plant, state, state.lives, measure)
    fill_most_then_harshest(edit service)
    var moves = List<Move?>()
    for position, held in service.layout {
      expect service.best_spares()[position] == service.best_spare(service.spares(), position)
      for other, other_held in service.layout {
        gain = service.gain(position, other_held) + service.gain(other, held)
        moves.push(trading(service, position, other, gain))
      }

      for spare in service.spares() {
        if held is none or not service.can_serve(spare, position) { continue }
        moves.push(replacing(service, position, spare))
        for other in 0..service.layout.size {
          gain = service.gain(position, spare) + service.gain(other, held)
          if plant.rates[other] > plant.rates[position] {
            moves.push(relaying(service, spare, position, other, gain))
          }
        }
      }
    }

    chosen = best_move(service)
    for candidate in moves {
      move = candidate else continue
      expect chosen is some(best)
        and best.gain * max(move.swaps, 1) >= move.gain * max(best.swaps, 1)
    }
  }
}
