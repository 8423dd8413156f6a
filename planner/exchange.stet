// Spends the swaps that are left on sending units of higher priority to harsher positions.
//
// Finding the best score within an allowance is hard, so this keeps making whichever small move
// gains the most for each swap, and looks for a longer cycle when there's none. No move leaves
// fewer positions filled.

import ./cycle { find_cycle }
import ./service { Placement, Service }

// A change to one or two positions.
data Move { first: Placement, second: Placement?, gain: i128, swaps: Int }

pub fn exchange(edit service: Service) {
  claim terminates

  var standing = service.standing()
  loop {
    decreases (i128.max_value() - standing.0, Int.max_value() - standing.1)

    best = best_move(service)
    if best is some(move) and move.swaps > service.swaps_left {
      // This is a relay that takes two services. The next one will find its second half.
      _ = service.try_place([move.first])
      return
    }

    // A cycle may take more swaps than are left.
    placements = best?.placements() else find_cycle(service) else return
    if not service.try_place(placements) { return }

    // Going on only from a better standing means that no layout comes up twice, even if a move's
    // gain was misjudged.
    reached = service.standing()
    if reached <= standing { return }
    standing = reached
  }
}

fn Move.placements(self) -> List<Placement> {
  if @second is some(second) { [@first, second] } else { [@first] }
}

fn best_move(service: Service) -> Move? {
  spares = service.spares()
  rates = service.site.rates
  var best: Move? = none
  for position, held in service.layout {
    for other in 0..position { keep_better(edit best, trading(service, position, other)) }

    if held is none { continue }

    for spare in spares { keep_better(edit best, replacing(service, position, spare)) }

    spare = service.best_spare(spares, position) else continue
    for other, rate in rates {
      if rate > rates[position] or not service.can_serve(spare, other) {
        keep_better(edit best, relaying(service, spare, position, other))
      }
    }
  }

  best
}

// Puts a spare in place of a position's unit, if that's allowed and worthwhile.
fn replacing(service: Service, position: Int, spare: Int) -> Move? {
  gain = service.gain(position, spare)
  if gain < 0 { return none }
  swaps = service.extra_swaps(position, spare)
  if not is_worthwhile(gain, swaps, service.swaps_left) { return none }
  if not service.can_serve(spare, position) { return none }
  Move { first: Placement { position, unit: spare }, second: none, gain, swaps }
}

// Trades what two positions hold, if that's allowed and worthwhile. Either may be empty.
fn trading(service: Service, a: Int, b: Int) -> Move? {
  for_a = service.layout[b]
  for_b = service.layout[a]
  gain = service.gain(a, for_a) + service.gain(b, for_b)
  if gain < 0 { return none }
  swaps = service.extra_swaps(a, for_a) + service.extra_swaps(b, for_b)
  if not is_worthwhile(gain, swaps, service.swaps_left) { return none }
  if for_a is some(unit) and not service.can_serve(unit, a) { return none }
  if for_b is some(unit) and not service.can_serve(unit, b) { return none }
  Move {
    first: Placement { position: a, unit: for_a },
    second: Placement { position: b, unit: for_b },
    gain,
    swaps,
  }
}

// Puts a spare in one position, to free that position's unit for a harsher one, or for one that the
// spare can't serve itself.
//
// With one swap for each service, a fresh unit has no other way out of its position, since
// replacing it with a more worn spare is a loss in itself. So then a relay may span two services.
fn relaying(service: Service, spare: Int, from: Int, to: Int) -> Move? {
  freed = try service.layout[from]
  gain = service.gain(from, spare) + service.gain(to, freed)
  if gain < 0 { return none }
  swaps = service.extra_swaps(from, spare) + service.extra_swaps(to, freed)
  may_span = service.site.allowance == 1 and service.swaps_left == 1
  if not is_worthwhile(gain, swaps, if may_span { 2 } else { service.swaps_left }) { return none }
  if not service.can_serve(freed, to) { return none }
  Move {
    first: Placement { position: from, unit: spare },
    second: Placement { position: to, unit: freed },
    gain,
    swaps,
  }
}

// Each move raises the score, or keeps it with fewer swaps, which is why the moves run out.
fn is_worthwhile(gain: i128, swaps: Int, most_swaps: Int) -> Bool {
  swaps <= most_swaps and (gain > 0 or (gain == 0 and swaps < 0))
}

// Compares gain for each swap. A move that takes none is ranked as if it took one.
fn keep_better(edit best: Move?, candidate: Move?) {
  move = candidate else return
  if best is some(other) and other.gain * max(move.swaps, 1) >= move.gain * max(other.swaps, 1) {
    return
  }

  best = move
}
