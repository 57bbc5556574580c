// One evening's race home, a tick at a time.
import ./bay
import ./boat { Boat, Helm }
import ./clock
import ./crew { Crew, player }
import ./evening { Evening }
import ./geometry { Vector }
import ./grills { Grill }
import ./logbook { Logbook }
import ./market { Arrival, Fish, Market }
import ./route { Outlook }
import ./signs { Sign, Signs }
import ./skipper
import ./wind { Wind }

pub data Entrant {
  key crew: Crew,
  hold: List<Fish>,
  boat: Boat,
  helm: Helm,
  log: Logbook,
  has_given_up: Bool = false,
}

pub type Race {
  pub readonly evening: Evening,
  pub readonly entrants: List<Entrant>,
  pub readonly market: Market,
  pub readonly tick: Int = 0,
}
  // Each crew has one boat, which carries the catch that it set off with.
  claim @entrants.size == Crew.all.size and @evening.entries.size == Crew.all.size
  claim every i, entrant in @entrants {
    Int(entrant.crew) == i and entrant.hold == @evening.entries[i].hold
  }
  // It sails with the weight of that catch.
  claim every entrant in @entrants { entrant.boat.baskets == entrant.hold.size }
  // A boat has sold if it has reached the jetty without giving up, and only then.
  claim every entrant in @entrants { @market.has_landed(entrant.crew) == has_delivered(entrant) }
  // Only the player gives up, and then fills no order.
  claim every entrant in @entrants {
    if entrant.has_given_up {
      entrant.crew == player and every order in @market.orders { order.filled_by != player }
    }
  }
  // What it sold is that same catch.
  claim every arrival in @market.arrivals {
    arrival.hold == @evening.entries[Int(arrival.crew)].hold
  }
  // Nothing undoes a landing, or changes what a cook ordered or who has filled it.
  claim every method {
    identical(@evening, old @evening) and @market.follows_from(old @market)
  }
  // Nothing gives a crew back any of its time at the oars.
  claim every method {
    every i, entrant in old @entrants {
      @entrants[i].boat.oars.ticks_rowed >= entrant.boat.oars.ticks_rowed
    }
  }
  // Giving up is final.
  claim every method {
    if old @entrant(player).has_given_up { @entrant(player).has_given_up }
  }

spec fn has_delivered(entrant: Entrant) -> Bool {
  is_at_jetty(entrant) and not entrant.has_given_up
}

spec fn is_at_jetty(entrant: Entrant) -> Bool { distance_out(entrant) <= bay.landing_radius }
spec fn distance_out(entrant: Entrant) -> F64 { entrant.boat.place.distance_to(bay.landing) }

pub fn Race.new(evening: Evening) -> Race {
  require evening.entries.map(entry => entry.crew) == Crew.all
  require evening.entries.all(entry => entry.start.distance_to(bay.landing) > bay.landing_radius)

  claim identical(result.evening, evening) and result.tick == 0
  claim is_permutation(result.market.orders, evening.orders) and result.market.arrivals.is_empty()
  claim every entrant in result.entrants { not entrant.has_given_up }
  claim every entrant in result.entrants { entrant.boat.oars.spells_left() == 2 }

  // Every boat sets off alike but for its load, pointing at the jetty and trimmed to its own
  // pennant.
  claim every i, entry in evening.entries {
    spec dhow = Boat(
      entry.start,
      entry.start.bearing_to(bay.landing),
      result.wind_at(entry.start),
      baskets: entry.hold.size,
    )
    identical(result.entrants[i].boat, dhow)
      and identical(result.entrants[i].helm, Helm { course: dhow.heading, sheet: dhow.sheet })
  }

  entrants = evening.entries.map(entry => {
    wind = evening.weather.wind_at(entry.start, 0.0)
    dhow = Boat(entry.start, entry.start.bearing_to(bay.landing), wind, baskets: entry.hold.size)
    helm = Helm { course: dhow.heading, sheet: dhow.sheet }
    Entrant { crew: entry.crew, hold: entry.hold, boat: dhow, helm, log: Logbook(entry.start) }
  })

  Race { evening, entrants, market: Market(evening.orders) }
}

pub fn Race.entrant(self, crew: Crew) -> read Entrant { @entrants[Int(crew)] }
pub fn Race.minute(self) -> F64 { clock.minutes(@tick) }

pub fn Race.tide(self) -> F64 {
  claim identical(result, bay.tide(@evening.high_water, F64(@tick) / 60.0))

  bay.tide(@evening.high_water, @minute())
}

pub fn Race.lit_grills(self) -> List<Grill> {
  claim every grill in @evening.grills {
    if grill.lit_at <= @tick {
      any lit in result { identical(lit, grill) }
    }
  }

  claim every lit in result {
    lit.lit_at <= @tick and any grill in @evening.grills { identical(lit, grill) }
  }

  @evening.grills.filter(grill => grill.lit_at <= @tick)
}

// A boat that lands partway through a spell rows no more of it.
pub fn Race.is_rowing(self, crew: Crew) -> Bool {
  @entrant(crew).boat.oars.are_out() and not @market.has_landed(crew)
}

pub fn Race.is_over(self) -> Bool {
  spec are_all_done = every entrant in @entrants { is_at_jetty(entrant) or entrant.has_given_up }
  claim result == (@tick >= clock.closing_tick or are_all_done)

  @tick >= clock.closing_tick or not @entrants.any(entrant => is_racing(entrant, @market))
}

fn is_racing(entrant: Entrant, stalls: Market) -> Bool {
  not entrant.has_given_up and not stalls.has_landed(entrant.crew)
}

fn Race.wind_at(self, place: Vector) -> Wind {
  claim identical(result, @evening.weather.wind_at(place, F64(@tick) / 60.0))

  @evening.weather.wind_at(place, @minute())
}

// All that can be seen of the wind from a boat. The page draws the smoke and the pennants from
// this, and the rivals steer by it.
pub fn Race.signs(self, dhow: Boat) -> Signs {
  claim identical(result.pennant, Sign { place: dhow.place, wind: @wind_at(dhow.place) })
  claim result.plumes.size == @evening.grills.count(grill => grill.lit_at <= @tick)
  claim every i, grill in @lit_grills() {
    grill.lit_at <= @tick
      and identical(result.plumes[i], Sign { place: grill.place, wind: @wind_at(grill.place) })
  }

  Signs { plumes: @lit_grills().map(grill => @sign_at(grill.place)), pennant: @sign_at(dhow.place) }
}

fn Race.sign_at(self, place: Vector) -> Sign { Sign { place, wind: @wind_at(place) } }

fn Race.helm_for(self, entrant: Entrant, players_helm: Helm) -> Helm {
  claim if entrant.crew == player { identical(result, players_helm) }

  if entrant.crew == player { return players_helm }
  if entrant.boat.rig != :set or not skipper.is_looking(entrant.crew, @tick) {
    return Helm { ..entrant.helm, wears: false, rows: false }
  }

  skipper.choose_helm(entrant.crew, Outlook {
    boat: entrant.boat,
    signs: @signs(entrant.boat),
    minute: @minute(),
    high_water: @evening.high_water,
  })
}

// However two evenings' winds differ elsewhere or later, a rival who sees the same signs on both
// steers the same way. Its logbook and the player's helm make no difference either.
pub proof fn rivals_go_by_the_signs(
  one: Race,
  other: Race,
  rival: Entrant,
  twin: Entrant,
  players_helms: (Helm, Helm),
) {
  require rival.crew != player and twin.crew == rival.crew
  require identical(twin.boat, rival.boat) and identical(twin.helm, rival.helm)
  require identical(one.signs(rival.boat), other.signs(twin.boat))
  require one.tick == other.tick and identical(one.evening.high_water, other.evening.high_water)

  claim if one.helm_for(rival, players_helms.0) returns first {
    if other.helm_for(twin, players_helms.1) returns second { identical(first, second) }
  }
}

// Forfeits the player's catch, unless it's sold already. The boat stays on the water.
pub fn Race.give_up(edit self) {
  claim identical(self, Race { ..old self, entrants: @entrants })
  claim every i, entrant in old @entrants {
    spec forfeits = entrant.crew == player and not @market.has_landed(player)
    identical(
      @entrants[i],
      if forfeits { Entrant { ..entrant, has_given_up: true } } else { entrant },
    )
  }

  if not @market.has_landed(player) { @entrants[Int(player)].has_given_up = true }
}

// Sails the rest of the race at once, without the player.
pub fn Race.play_out(edit self) {
  claim @is_over() and @market.has_landed(player) == old @market.has_landed(player)

  @give_up()
  while not @is_over() { @advance(copy @entrant(player).helm) }
}

pub fn Race.advance(edit self, players_helm: Helm) {
  spec before = old self

  // Every boat at sea, whoever steers it, is moved by the same rules in the true wind and tide.
  claim @entrants.size == before.entrants.size
  claim every i, entrant in before.entrants {
    if before.is_over() or before.market.has_landed(entrant.crew) {
      identical(@entrants[i].boat, entrant.boat)
    } else {
      identical(
        @entrants[i].boat,
        entrant.boat.after_tick(
          before.helm_for(entrant, players_helm),
          before.wind_at(entrant.boat.place),
          before.tide(),
        ),
      )
    }
  }

  // The helm that a skipper holds until the next look is the one that was chosen from the signs.
  claim every i, entrant in before.entrants {
    if not before.is_over() and not before.market.has_landed(entrant.crew) {
      identical(@entrants[i].helm, before.helm_for(entrant, players_helm))
    }
  }

  // No boat gives up by itself.
  claim every i, entrant in before.entrants { @entrants[i].has_given_up == entrant.has_given_up }

  // The clock moves on by a tick, and the boats that land are entered at that time. If several
  // land together, the one that's further in sells first.
  claim if before.is_over() { identical(self, before) } else { @tick == before.tick + 1 }
  claim are_landings(@market.arrivals[before.market.arrivals.size..], @entrants, @tick)

  // Only a landing changes the market.
  claim if @market.arrivals.size == before.market.arrivals.size {
    identical(@market, before.market)
  }

  if @is_over() { return }

  @entrants = @entrants.map(entrant => @entrant_after_tick(entrant, players_helm))
  @tick += 1
  land_arrivals(edit @market, @entrants, @tick)
}

fn Race.entrant_after_tick(self, entrant: Entrant, players_helm: Helm) -> Entrant {
  if @market.has_landed(entrant.crew) { return entrant }

  helm = @helm_for(entrant, players_helm)
  dhow = entrant.boat.after_tick(helm, @wind_at(entrant.boat.place), @tide())
  var next = Entrant { ..entrant, boat: dhow, helm }
  next.log.record(@tick + 1, entrant.boat, dhow)
  next
}

// If two boats get home in the same tick, the one that's further in is first.
fn land_arrivals(edit stalls: Market, entrants: [Entrant], tick: Int) {
  proved require entrants.size == Crew.all.size
  proved require every i, entrant in entrants { Int(entrant.crew) == i }

  spec before = old stalls
  claim stalls.follows_from(before)
  claim if stalls.arrivals.size == before.arrivals.size { identical(stalls, before) }
  claim every entrant in entrants {
    stalls.has_landed(entrant.crew) == (before.has_landed(entrant.crew) or has_delivered(entrant))
  }

  claim are_landings(stalls.arrivals[before.arrivals.size..], entrants, tick)

  var home =
    entrants.filter(entrant => to_go(entrant) <= bay.landing_radius and is_racing(entrant, stalls))
  home.sort_with((a, b) => to_go(a) < to_go(b))

  // These are just the boats that are newly at the jetty, each once, and the nearest first.
  prove every entrant in home {
    identical(entrants[Int(entrant.crew)], entrant)
      and has_delivered(entrant)
      and not before.has_landed(entrant.crew)
  }

  prove every entrant in entrants {
    if has_delivered(entrant) and not before.has_landed(entrant.crew) {
      any other in home { other.crew == entrant.crew }
    }
  }

  prove every later in 0..home.size {
    every earlier in 0..later { home[earlier].crew != home[later].crew }
  }

  prove every later in 0..home.size {
    every earlier in 0..later { distance_out(home[earlier]) <= distance_out(home[later]) }
  }

  for done, entrant in home {
    invariant stalls.follows_from(before)
    invariant if done == 0 { identical(stalls, before) }
    invariant stalls.arrivals.size == before.arrivals.size + done
    invariant every n in 0..done {
      stalls.arrivals[before.arrivals.size + n]
        == Arrival { crew: home[n].crew, tick, hold: home[n].hold }
    }

    stalls.land(Arrival { crew: entrant.crew, tick, hold: entrant.hold })
  }
}

fn to_go(entrant: Entrant) -> F64 { entrant.boat.place.distance_to(bay.landing) }

// Each arrival is a boat's own catch at this tick, and one that's further in comes earlier.
spec fn are_landings(arrivals: [Arrival], entrants: [Entrant], tick: Int) -> Bool {
  entrants.size == Crew.all.size and every n, arrival in arrivals {
    arrival.tick == tick
      and arrival.hold == entrants[Int(arrival.crew)].hold
      and every earlier in 0..n {
        distance_out(entrants[Int(arrivals[earlier].crew)])
          <= distance_out(entrants[Int(arrival.crew)])
      }
  }
}
