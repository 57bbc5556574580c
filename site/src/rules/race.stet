// One evening's race home, a tick at a time.
import ./bay
import ./boat { Boat, Helm }
import ./clock
import ./crew { Crew, player }
import ./evening { Evening }
import ./geometry { Vector }
import ./grills { Grill }
import ./logbook { Logbook }
import ./market { Arrival, Fish, Market }
import ./route { Outlook }
import ./signs { Sign, Signs }
import ./skipper
import ./wind { Wind }

pub data Entrant { key crew: Crew, hold: List<Fish>, boat: Boat, helm: Helm, log: Logbook }

pub type Race {
  pub readonly evening: Evening,
  pub readonly entrants: List<Entrant>,
  pub readonly market: Market,
  pub readonly tick: Int = 0,
}

pub fn Race.new(evening: Evening) -> Race {
  entrants = evening.entries.map(entry => {
    wind = evening.weather.wind_at(entry.start, 0.0)
    dhow = Boat(entry.start, entry.start.bearing_to(bay.landing), wind)
    helm = Helm { course: dhow.heading, sheet: dhow.sheet }
    Entrant { crew: entry.crew, hold: entry.hold, boat: dhow, helm, log: Logbook(entry.start) }
  })

  Race { evening, entrants, market: Market(evening.orders) }
}

pub fn Race.entrant(self, crew: Crew) -> read Entrant { @entrants[Int(crew)] }
pub fn Race.minute(self) -> F64 { clock.minutes(@tick) }
pub fn Race.tide(self) -> F64 { bay.tide(@evening.high_water, @minute()) }

pub fn Race.lit_grills(self) -> List<Grill> {
  @evening.grills.filter(grill => grill.lit_at <= @tick)
}

pub fn Race.is_over(self) -> Bool {
  @tick >= clock.closing_tick or @market.arrivals.size == @entrants.size
}

fn Race.wind_at(self, place: Vector) -> Wind { @evening.weather.wind_at(place, @minute()) }

// All that can be seen of the wind from a boat. The page draws the smoke and the pennants from
// this, and the rivals steer by it.
pub fn Race.signs(self, dhow: Boat) -> Signs {
  claim identical(result.pennant, Sign { place: dhow.place, wind: @wind_at(dhow.place) })
  claim result.plumes.size == @evening.grills.count(grill => grill.lit_at <= @tick)
  claim every i, grill in @lit_grills() {
    grill.lit_at <= @tick
      and identical(result.plumes[i], Sign { place: grill.place, wind: @wind_at(grill.place) })
  }

  Signs { plumes: @lit_grills().map(grill => @sign_at(grill.place)), pennant: @sign_at(dhow.place) }
}

fn Race.sign_at(self, place: Vector) -> Sign { Sign { place, wind: @wind_at(place) } }

fn Race.helm_for(self, entrant: Entrant, players_helm: Helm) -> Helm {
  if entrant.crew == player { return players_helm }
  if entrant.boat.rig != :set or not skipper.is_looking(entrant.crew, @tick) {
    return Helm { ..entrant.helm, wears: false }
  }

  skipper.choose_helm(entrant.crew, Outlook {
    boat: entrant.boat,
    signs: @signs(entrant.boat),
    minute: @minute(),
    high_water: @evening.high_water,
  })
}

// However two evenings' winds differ elsewhere or later, a rival who sees the same signs on both
// steers the same way.
pub proof fn rivals_go_by_the_signs(one: Race, other: Race, entrant: Entrant, players_helm: Helm) {
  require identical(one.signs(entrant.boat), other.signs(entrant.boat))
  require one.tick == other.tick and identical(one.evening.high_water, other.evening.high_water)

  claim if one.helm_for(entrant, players_helm) returns first {
    if other.helm_for(entrant, players_helm) returns second { identical(first, second) }
  }
}

pub fn Race.advance(edit self, players_helm: Helm) {
  spec before = old self

  // Every boat at sea, whoever steers it, is moved by the same rules in the true wind and tide.
  claim @entrants.size == before.entrants.size
  claim every i, entrant in before.entrants {
    if before.is_over() or before.market.has_landed(entrant.crew) {
      identical(@entrants[i].boat, entrant.boat)
    } else {
      identical(
        @entrants[i].boat,
        entrant.boat.sailed(
          before.helm_for(entrant, players_helm),
          before.wind_at(entrant.boat.place),
          before.tide(),
        ),
      )
    }
  }

  if @is_over() { return }

  @entrants = @entrants.map(entrant => @sailed(entrant, players_helm))
  @tick += 1
  land_arrivals(edit @market, @entrants, @tick)
}

fn Race.sailed(self, entrant: Entrant, players_helm: Helm) -> Entrant {
  if @market.has_landed(entrant.crew) { return entrant }

  helm = @helm_for(entrant, players_helm)
  dhow = entrant.boat.sailed(helm, @wind_at(entrant.boat.place), @tide())
  var next = Entrant { ..entrant, boat: dhow, helm }
  next.log.record(@tick + 1, entrant.boat, dhow)
  next
}

// If two boats get home in the same tick, the one that's further in is first.
fn land_arrivals(edit stalls: Market, entrants: [Entrant], tick: Int) {
  var home = entrants.filter(
    entrant => to_go(entrant) <= bay.landing_radius and not stalls.has_landed(entrant.crew)
  )
  home.sort_with((a, b) => to_go(a) < to_go(b))
  for entrant in home {
    stalls.land(Arrival { crew: entrant.crew, tick, hold: entrant.hold })
  }
}

fn to_go(entrant: Entrant) -> F64 { entrant.boat.place.distance_to(bay.landing) }
