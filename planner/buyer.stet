// Decides which units get a new one, as the plan runs.

import ../inputs { Buying, Price, Request, Wear }

// A unit that's still to fall due, which it does once it has less life than it needs.
data Watched { unit: Int, life_needed: Wear, price: Price }

pub type Buyer {
  buying: Buying,
  // In the order of the units.
  watched: List<Watched> = [],
  spent: Int = 0,
}

pub fn Buyer.new(request: Request) -> Buyer {
  buying = request.buying else return Buyer { buying: Buying {} }
  var watched = List<Watched>()
  for index, unit in request.units {
    price = unit.renewal_price(buying.due, request.positions) else continue
    life_needed = unit.life_needed(buying.due, request.positions)
    watched.push(Watched { unit: index, life_needed, price })
  }

  Buyer { buying, watched }
}

// Returns the units to buy for now. The caller must add a new unit for each, in this order.
pub fn Buyer.take_due(edit self, lives: [Int]) -> List<Int> {
  due = @watched.filter(each => lives[each.unit] < each.life_needed)
  @watched.retain(each => lives[each.unit] >= each.life_needed)

  var renewed = List<Int>()
  for worn in due {
    if not @buying.can_afford(@spent, worn.price) { continue }
    @spent += worn.price
    @watched.push(Watched { ..worn, unit: lives.size + renewed.size })
    renewed.push(worn.unit)
  }

  renewed
}

pub fn Buyer.may_buy(self) -> Bool { not @watched.is_empty() }
