fn small_market() -> Market {
  Market([
    Order { cook: "Juma", fish: :tuna, price: 9000 },
    Order { cook: "Salma", fish: :tuna, price: 20000 },
    Order { cook: "Baraka", fish: :octopus, price: 15000 },
    Order { cook: "Khamis", fish: :lobster, price: 31000 },
  ])
}

test "earlier boats get the better orders, and a basket that's too late goes for salting" {
  var market = small_market()
  market.land(Arrival { crew: :subira, tick: 10, hold: [:tuna] })
  market.land(Arrival { crew: :upepo, tick: 20, hold: [:tuna, :octopus] })
  market.land(Arrival { crew: :nyota, tick: 30, hold: [:tuna, :octopus] })
  expect Crew.all.map(crew => market.takings(crew)) == [24000, 4000, 0, 20000]
  expect market.sales(:upepo).map(sale => sale.cook else "") == ["Juma", "Baraka"]
  expect next_order(market.orders, :lobster) == 0 and next_order(market.orders, :tuna) is none
}

test "two baskets of a kind fill two orders, or the one that's left" {
  var market = small_market()
  market.land(Arrival { crew: :upepo, tick: 10, hold: [:tuna, :tuna, :octopus, :octopus] })
  expect market.sales(:upepo).map(sale => sale.price) == [20000, 9000, 15000, 2000]
  expect market.sales(:upepo).map(sale => sale.cook else "") == ["Salma", "Juma", "Baraka", ""]
}

test "every basket is sold once, to a cook or for salting" (arrivals: List<Arrival>) {
  var market = small_market()
  for arrival in arrivals { market.land(arrival) }
  for arrival in market.arrivals {
    filled = market.orders.filter(order => order.filled_by == arrival.crew)
    salted = arrival.hold.size - filled.size
    expect market.sales(arrival.crew).map(sale => sale.fish) == arrival.hold
    expect market.takings(arrival.crew) == filled.sum(order => order.price) + 2000 * salted
  }
}

test "landing twice sells nothing more" {
  var market = small_market()
  for tick in [10, 11] { market.land(Arrival { crew: :upepo, tick, hold: [:tuna] }) }
  expect market.takings(:upepo) == 20000 and market.arrivals.size == 1
}

test "the nth best order for a fish goes to the nth basket of it that's landed" (
  arrivals: List<Arrival>,
) {
  var market = small_market()
  for arrival in arrivals { market.land(arrival) }
  for fish in Fish.all {
    sellers = market.arrivals.flat_map(
      arrival => arrival.hold.filter(held => held == fish).map(_ => arrival.crew)
    )
    for n, order in market.orders.filter(order => order.fish == fish) {
      expect order.filled_by == sellers.get(n)
    }
  }
}
