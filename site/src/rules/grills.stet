// The grills, which are lit one by one through the evening.
import random { Rng }
import ./bay
import ./clock { ticks_per_minute }
import ./geometry { Vector, at }

pub data Grill { cook: Text, place: Vector, lit_at: Int = 0 }

fn on_waterfront(cook: Str, x: F64) -> Grill { Grill { cook, place: at(x, bay.shore_y(x) - 6.0) } }

const first_grill = Grill { cook: "Bi Asha", place: at(bay.landing.x, 296.0) }

const later_grills: List<Grill> = [
  on_waterfront("Bi Zuhura", 110.0),
  on_waterfront("Juma", 320.0),
  on_waterfront("Mzee Ali", 530.0),
  on_waterfront("Bi Fatma", 960.0),
  on_waterfront("Khamis", 1170.0),
  on_waterfront("Mwanaidi", 1390.0),
  Grill { cook: "Baraka", place: at(272.0, 590.0) },
  Grill { cook: "Salma", place: at(1218.0, 606.0) },
  Grill { cook: "Hamadi", place: at(760.0, 836.0) },
]

// The grill on the jetty is always burning when the boats set off. The rest follow in any order.
pub fn in_lighting_order(edit rng: Rng) -> List<Grill> {
  var later = copy later_grills
  rng.shuffle(edit later)
  for i in 0..later.size {
    later[i].lit_at = (4 + 6 * i + rng.below(3)) * ticks_per_minute
  }

  later.insert(0, first_grill)
  later
}

test "every grill is lit once, at its own time, within the first hour" (seed: Int) {
  var rng = random.new(seed)
  grills = in_lighting_order(edit rng)
  expect grills.size == 10 and Set.of(grills.map(grill => grill.cook)).size == 10
  expect grills[0].lit_at == 0 and grills[9].lit_at < 60 * ticks_per_minute
  for i in 1..grills.size { expect grills[i - 1].lit_at < grills[i].lit_at }
}
