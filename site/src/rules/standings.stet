// How the boats compare once the race is over.
import ./clock
import ./crew { Crew }
import ./race { Entrant, Race }

// A boat that never landed has no rank and no landing tick.
pub data Standing {
  crew: Crew,
  rank: Int?,
  landed_at: Int?,
  miles: F64,
  wears: Int,
  minutes_aground: Int,
  takings: Int,
}

// The boats in order of arrival, followed by any that are still at sea.
pub fn of(race: Race) -> List<Standing> {
  race.entrants
    .map(entrant => standing(race, entrant))
    .sorted_by(row => row.rank else Int.max_value())
}

fn standing(race: Race, entrant: Entrant) -> Standing {
  position = race.market.arrivals.find_where(arrival => arrival.crew == entrant.crew)
  Standing {
    crew: entrant.crew,
    rank: position.map(i => i + 1),
    landed_at: position.map(i => race.market.arrivals[i].tick),
    miles: entrant.log.miles,
    wears: entrant.log.wears.size,
    minutes_aground: entrant.log.ticks_aground.ceil_div(clock.ticks_per_minute),
    takings: race.market.takings(entrant.crew),
  }
}

// A sentence on how one boat's time compares with the best of the others'.
pub fn margin(rows: [Standing], own: Standing) -> Text {
  landed_at = own.landed_at else return "Your catch never reached the market."
  rival = rows.first_where(row => row.crew != own.crew) else return ""
  rival_landed_at = rival.landed_at else return "No other boat got home."

  // The times are compared as the clock shows them, so that the sentence agrees with the table.
  behind = landed_at / clock.ticks_per_minute - rival_landed_at / clock.ticks_per_minute
  gap = if behind == 0 { "moments" } else { behind.abs().with_noun("minute", "minutes") }
  "You landed {gap} {if own.rank == 1 { "before" } else { "after" }} {rival.crew.title}."
}
