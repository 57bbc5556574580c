// Everything that's settled before the boats set off. An evening's number decides all of it, so
// the same evening can be sailed again.
import json
import random { Rng }
import ./bay
import ./crew { Crew }
import ./geometry { Vector, at, blend }
import ./grills { Grill }
import ./market { Fish, Order }
import ./weather { Weather }

pub type EveningNumber = Int where 1 <= it <= 999_999, "Choose an evening from 1 to 999,999."

// That type's own message. A `where` can't name a constant, so the build gets the words by having a
// number refused.
pub const number_advice = refusal_of("0")

fn refusal_of(number: Str) -> Text {
  _ = json.decode<EveningNumber>(number) catch e { return "{e.reason}" }
  panic("that's an evening's number")
}

// The evening that comes this many days later. 1 follows 999,999.
pub fn after(number: Int, days: Size = 1) -> EveningNumber { (number - 1 + days) % 999_999 + 1 }

expect after(1) == 2 and after(999_999) == 1 and after(999_998, days: 4) == 3

pub data Entry { crew: Crew, start: Vector, hold: List<Fish> }

pub data Evening {
  number: Int,
  weather: Weather,
  high_water: F64,
  grills: List<Grill>,
  orders: List<Order>,
  entries: List<Entry>,
}

pub fn Evening.new(number: Int) -> Evening {
  var rng = random.new(number)
  lit = grills.in_lighting_order(edit rng)
  Evening {
    number,
    weather: Weather(edit rng),
    high_water: blend(3.3, 3.8, rng.float()),
    orders: place_orders(lit, edit rng),
    grills: lit,
    entries: enter_boats(edit rng),
  }
}

// The same evening with other loads, one for each crew.
pub fn Evening.loaded(self, holds: [List<Fish>]) -> Evening {
  Evening {
    ..self,
    entries: @entries.map(entry => Entry { ..entry, hold: holds[Int(entry.crew)] }),
  }
}

// Every boat has snapper and lacks one of the other fish. So three boats race for each pair of
// orders, and even the last one home has something for the grills.
const prices: List<(Fish, List<Int>)> = [
  (:lobster, [30, 19]),
  (:kingfish, [27, 17]),
  (:tuna, [24, 15]),
  (:octopus, [22, 14]),
  (:snapper, [18, 14, 10, 6]),
]

fn place_orders(cooks: [Grill], edit rng: Rng) -> List<Order> {
  var orders = List<Order>()
  for (fish, offers) in prices {
    for thousands in offers {
      cook = cooks[orders.size % cooks.size].cook
      orders.push(Order { cook, fish, price: (thousands + rng.below(3)) * 1000 })
    }
  }

  orders
}

// The boats start abreast, along a line across one of two fishing grounds.
fn enter_boats(edit rng: Rng) -> List<Entry> {
  var places: List<Vector> = [at(60.0, 835.0), at(105.0, 878.0), at(152.0, 920.0), at(200.0, 962.0)]
  var missing: List<Fish> = [:lobster, :kingfish, :tuna, :octopus]
  if rng.chance(0.5) {
    places = places.map(place => at(bay.width - place.x, place.y))
  }

  rng.shuffle(edit places)
  rng.shuffle(edit missing)
  Crew.all.map(crew => Entry {
    crew,
    start: places[Int(crew)],
    hold: Fish.all.filter(fish => fish != missing[Int(crew)]),
  })
}
