fn small_market() -> Market {
  Market([
    Order { cook: "Juma", fish: :tuna, price: 9000 },
    Order { cook: "Salma", fish: :tuna, price: 20000 },
    Order { cook: "Baraka", fish: :octopus, price: 15000 },
    Order { cook: "Khamis", fish: :lobster, price: 31000 },
  ])
}

test "earlier boats get the better orders, and a basket that's too late goes for salting" {
  var market = small_market()
  market.land(Arrival { crew: :subira, tick: 10, hold: [:tuna] })
  market.land(Arrival { crew: :upepo, tick: 20, hold: [:tuna, :octopus] })
  market.land(Arrival { crew: :nyota, tick: 30, hold: [:tuna, :octopus] })
  expect Crew.all.map(crew => market.takings(crew)) == [24000, 4000, 0, 20000]
  expect market.sales(:upepo).map(sale => sale.cook else "") == ["Juma", "Baraka"]
  expect market.next_order(:lobster) == 0 and market.next_order(:tuna) is none
}

test "landing twice sells nothing more" {
  var market = small_market()
  for tick in [10, 11] { market.land(Arrival { crew: :upepo, tick, hold: [:tuna] }) }
  expect market.takings(:upepo) == 20000 and market.arrivals.size == 1
}

test "the nth best order for a fish goes to the nth boat that brings it" (arrivals: List<Arrival>) {
  var market = small_market()
  for arrival in arrivals { market.land(arrival) }
  for fish in Fish.all {
    sellers = market.arrivals.filter(arrival => arrival.hold.has(fish))
    for n, order in market.orders.filter(order => order.fish == fish) {
      expect order.filled_by == sellers.get(n)?.crew
    }
  }
}
