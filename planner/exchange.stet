// Spends the swaps that are left on sending units of higher priority to harsher positions.
//
// Finding the best score within an allowance is hard, so this keeps making whichever small move
// gains the most for each swap, and looks for a longer cycle when there's none. No move leaves
// fewer positions filled.

import ./cycle { find_cycle }
import ./service { Placement, Service }

// A change to one or two positions.
data Move { first: Placement, second: Placement?, gain: i128, swaps: Int }

// The best move so far, and the least that another has to gain to beat it.
data Best { move: Move? = none, least_gain: i128 = 0 }

pub fn exchange(edit service: Service) {
  claim terminates

  var standing = service.standing()
  loop {
    decreases (i128.max_value() - standing.0, Int.max_value() - standing.1)

    best = best_move(service)
    if best is some(move) and move.swaps > service.swaps_left {
      // This is a relay that takes two services. The next one will find its second half.
      _ = service.try_place([move.first])
      return
    }

    // A cycle may take more swaps than are left.
    placements = best?.placements() else find_cycle(service) else return
    if not service.try_place(placements) { return }

    // Going on only from a better standing means that no layout comes up twice, even if a move's
    // gain was misjudged.
    reached = service.standing()
    if reached <= standing { return }
    standing = reached
  }
}

fn Move.placements(self) -> List<Placement> {
  if @second is some(second) { [@first, second] } else { [@first] }
}

// Nearly all of a large site's time goes here, so most moves are ruled out by their gain alone.
fn best_move(service: Service) -> Move? {
  weights = service.measure.weights
  priorities = service.layout.map(held => service.priority(held))
  best_spares = service.best_spares()
  var best = Best {}
  for position, priority in priorities {
    weight = weights[position]
    for other in 0..position {
      gain = i128(priorities[other] - priority) * (weight - weights[other])
      if gain >= best.least_gain { best.offer(trading(service, position, other, gain)) }
    }

    if service.layout[position] is none { continue }

    // No other spare gains as much as the best, but the one that was there takes no swap.
    spare = best_spares[position] else continue
    taken_out = service.taken_out_of(position) else spare
    best.offer(replacing(service, position, min(spare, taken_out)))
    if taken_out != spare {
      best.offer(replacing(service, position, max(spare, taken_out)))
    }

    spare_gain = service.gain(position, spare)
    for other, other_weight in weights {
      gain = spare_gain + i128(priority - priorities[other]) * other_weight
      if gain >= best.least_gain
          and (other_weight > weight or not service.can_serve(spare, other)) {
        best.offer(relaying(service, spare, position, other, gain))
      }
    }
  }

  best.move
}

// Puts a spare in place of a position's unit, if that's allowed and worthwhile.
fn replacing(service: Service, position: Int, spare: Int) -> Move? {
  gain = service.gain(position, spare)
  if gain < 0 { return none }
  swaps = service.extra_swaps(position, spare)
  if not is_worthwhile(gain, swaps, service.swaps_left) { return none }
  if not service.can_serve(spare, position) { return none }
  Move { first: Placement { position, unit: spare }, second: none, gain, swaps }
}

// Trades what two positions hold, if that's allowed and worthwhile. Either may be empty.
fn trading(service: Service, a: Int, b: Int, gain: i128) -> Move? {
  for_a = service.layout[b]
  for_b = service.layout[a]
  swaps = service.extra_swaps(a, for_a) + service.extra_swaps(b, for_b)
  if not is_worthwhile(gain, swaps, service.swaps_left) { return none }
  if for_a is some(unit) and not service.can_serve(unit, a) { return none }
  if for_b is some(unit) and not service.can_serve(unit, b) { return none }
  Move {
    first: Placement { position: a, unit: for_a },
    second: Placement { position: b, unit: for_b },
    gain,
    swaps,
  }
}

// Puts a spare in one position, to free that position's unit for a harsher one, or for one that the
// spare can't serve itself.
//
// With one swap for each service, a fresh unit has no other way out of its position, since
// replacing it with a more worn spare is a loss in itself. So then a relay may span two services.
fn relaying(service: Service, spare: Int, from: Int, to: Int, gain: i128) -> Move? {
  freed = try service.layout[from]
  swaps = service.extra_swaps(from, spare) + service.extra_swaps(to, freed)
  may_span = service.site.allowance == 1 and service.swaps_left == 1
  if not is_worthwhile(gain, swaps, if may_span { 2 } else { service.swaps_left }) { return none }
  if not service.can_serve(freed, to) { return none }
  Move {
    first: Placement { position: from, unit: spare },
    second: Placement { position: to, unit: freed },
    gain,
    swaps,
  }
}

// Each move raises the score, or keeps it with fewer swaps, which is why the moves run out.
fn is_worthwhile(gain: i128, swaps: Int, most_swaps: Int) -> Bool {
  swaps <= most_swaps and (gain > 0 or (gain == 0 and swaps < 0))
}

// Compares gain for each swap. A move that takes none is ranked as if it took one.
fn Best.offer(edit self, candidate: Move?) {
  move = candidate else return
  if @move is some(other) and other.gain * max(move.swaps, 1) >= move.gain * max(other.swaps, 1) {
    return
  }

  @move = move
  @least_gain = move.gain / max(move.swaps, 1) + 1
}
