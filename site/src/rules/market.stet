// The night market, where each order goes to the first boat that lands its fish.
import json { Json }
import ./crew { Crew }

pub table Fish | title: Str | swahili: Str {
  lobster      | "Lobster"  | "kamba"
  kingfish     | "Kingfish" | "nguru"
  tuna         | "Tuna"     | "jodari"
  octopus      | "Octopus"  | "pweza"
  snapper      | "Snapper"  | "changu"
}

pub Fish is Json

// Prices are in shillings. A basket that no cook wants goes for salting, at this one.
pub const salting_price = 2000

// An order is for one basket of one kind of fish. Once it's filled, `basket` is that one's position
// in its boat's hold.
pub data Order { cook: Text, fish: Fish, price: Int, filled_by: Crew? = none, basket: Size = 0 }

// A boat's hold lists the fish in each of its baskets.
pub data Arrival { crew: Crew, tick: Int, hold: List<Fish> }

pub type Market { pub readonly orders: List<Order>, pub readonly arrivals: List<Arrival> = [] }
  // No boat lands twice.
  claim every later in 0..@arrivals.size {
    every earlier in 0..later { @arrivals[earlier].crew != @arrivals[later].crew }
  }
  // The cooks who pay most are at the front of the queue.
  claim every later in 0..@orders.size {
    every earlier in 0..later { @orders[earlier].price >= @orders[later].price }
  }
  // An order is only ever filled by a basket of that fish, which has been landed.
  claim every order in @orders {
    order.filled_by is none or any arrival in @arrivals {
      has_sold(arrival, order) and arrival.hold.get(order.basket) == order.fish
    }
  }
  // One basket never fills two orders.
  claim every later, order in @orders {
    every earlier in 0..later {
      if order.filled_by is not none and @orders[earlier].filled_by == order.filled_by {
        @orders[earlier].basket != order.basket
      }
    }
  }
  // No basket is passed over. If it has an order's fish, then its boat or an earlier one has filled
  // that order, unless this basket went to one that's further up the queue.
  claim every n, arrival in @arrivals {
    every basket, fish in arrival.hold {
      every i, order in @orders {
        if order.fish == fish {
          (any m in 0..=n { has_sold(@arrivals[m], order) })
            or (any j in 0..i {
              has_sold(arrival, @orders[j]) and @orders[j].basket == basket
            })
        }
      }
    }
  }

spec fn has_sold(arrival: Arrival, order: Order) -> Bool { order.filled_by == arrival.crew }

pub fn Market.new(orders: [Order]) -> Market {
  require orders.all(order => order.filled_by is none)

  claim is_permutation(result.orders, orders) and result.arrivals.is_empty()

  Market { orders: orders.sorted_by(order => order.price).reversed() }
}

pub fn Market.has_landed(self, crew: Crew) -> Bool {
  claim result == any arrival in @arrivals { arrival.crew == crew }

  @arrivals.any(arrival => arrival.crew == crew)
}

// The earlier market's landings still stand, and its orders differ only in that open ones may have
// been filled, by boats that have landed since.
pub spec fn Market.follows_from(self, earlier: Market) -> Bool {
  earlier.arrivals.is_prefix_of(@arrivals)
    and @orders.size == earlier.orders.size
    and every i, order in earlier.orders {
      @orders[i] == order
        or (@orders[i].filled_by is some(seller)
          and not earlier.has_landed(seller)
          and order == Order { ..@orders[i], filled_by: none, basket: order.basket })
    }
}

// Sells a boat's catch, unless it has landed already.
pub fn Market.land(edit self, arrival: Arrival) {
  spec before = old @orders
  spec is_new = not old @has_landed(arrival.crew)
  claim if is_new { @arrivals == old @arrivals + [arrival] } else { identical(self, old self) }
  claim @orders.size == before.size

  // An order that has been filled is never filled again, or taken away from its boat.
  claim every i, order in before {
    if order.filled_by is not none { @orders[i] == order }
  }

  // Any other order that changes is filled by this boat. The type's claims say which those are.
  claim every i, order in before {
    @orders[i] == order
      or @orders[i] == Order { ..order, filled_by: arrival.crew, basket: @orders[i].basket }
  }

  if @has_landed(arrival.crew) { return }

  for basket, fish in arrival.hold {
    // The earlier baskets have gone to open orders for their fish.
    invariant every i, order in @orders {
      order == before[i]
        or (before[i].filled_by is none
          and order == Order { ..before[i], filled_by: arrival.crew, basket: order.basket }
          and order.basket < basket
          and arrival.hold[order.basket] == order.fish)
    }

    // None of them has passed over an order that's still open.
    invariant every sold in 0..basket {
      every i, order in @orders {
        if order.fish == arrival.hold[sold] and order.filled_by is none {
          any j in 0..i { has_sold(arrival, @orders[j]) and @orders[j].basket == sold }
        }
      }
    }

    next = next_order(@orders, fish) else continue
    @orders[next] = Order { ..@orders[next], filled_by: arrival.crew, basket }
  }

  @arrivals.push(arrival)
}

// The position of the order that the next basket of this fish would fill.
fn next_order(orders: [Order], fish: Fish) -> Size? {
  orders.find_where(order => order.fish == fish and order.filled_by is none)
}

// What became of one basket. It has no cook if it went for salting.
pub data Sale { fish: Fish, cook: Text?, price: Int }

pub fn Market.sales(self, crew: Crew) -> List<Sale> {
  arrival = @arrivals.first_where(landed => landed.crew == crew) else return []
  List.filled_by(arrival.hold.size, basket => {
    fish = arrival.hold[basket]
    match @orders.first_where(order => order.filled_by == crew and order.basket == basket) {
      some(order) => Sale { fish, cook: order.cook, price: order.price }
      none => Sale { fish, cook: none, price: salting_price }
    }
  })
}

pub fn Market.takings(self, crew: Crew) -> Int { @sales(crew).sum(sale => sale.price) }
