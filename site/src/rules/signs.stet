// What can be seen of the wind from a boat's deck, and what a skipper can guess from it.
import ./geometry { Vector }
import ./wind { Wind }

// Something that shows the wind at one place: a grill's plume, or a boat's pennant.
pub data Sign { place: Vector, wind: Wind }

pub data Signs { plumes: List<Sign>, pennant: Sign }

// Guesses the wind at a place, trusting the nearest signs most.
pub fn Signs.guess(self, place: Vector) -> Wind {
  var total = trust(@pennant, place)
  var flow = @pennant.wind.flow() * total, knots = @pennant.wind.knots * total
  for plume in @plumes {
    weight = trust(plume, place)
    total += weight
    flow += plume.wind.flow() * weight
    knots += plume.wind.knots * weight
  }

  // Where the signs disagree their flows cancel, and there the wind is likely to be light.
  Wind { from: (flow * -1.0).bearing(), knots: (knots + flow.length()) / (2.0 * total) }
}

fn trust(sign: Sign, place: Vector) -> F64 {
  distance = sign.place.distance_to(place) + 10.0
  1.0 / (distance * distance * distance)
}
