// The player's quickest landing on each evening, which the browser keeps.
import json { Json }
import storage
import ./rules/evening { EveningNumber, after }

pub data Landing { evening: EveningNumber, tick: Size, takings: Size }
pub Landing is Json

data Records { landings: List<Landing> = [] }
Records is Json

live saved = storage.slot("records", Records {})

fn Records.add(edit self, landing: Landing) {
  if @landings.any(other => other.evening == landing.evening and other.tick <= landing.tick) {
    return
  }

  @landings.retain(other => other.evening != landing.evening)
  @landings.push(landing)
}

pub fn note(landing: Landing) { @saved.change(it => it.add(landing)) }

pub fn best_on(number: Int) -> Landing? {
  @saved.value.landings.first_where(landing => landing.evening == number)
}

// This is the evening to offer to someone who comes back.
pub fn next_evening() -> EveningNumber { after(@saved.value.landings.last()?.evening else 0) }

test "only the quickest landing on each evening is kept" {
  var kept = Records {}
  for (number, tick) in [(1, 5000), (2, 6000), (1, 4000), (1, 4500)] {
    kept.add(Landing { evening: number, tick, takings: 0 })
  }

  expect kept.landings.map(landing => "{landing.evening}: {landing.tick}") == ["2: 6000", "1: 4000"]
}
