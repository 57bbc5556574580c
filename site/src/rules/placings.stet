// How the boats compare at the end of a week.
import ./crew { Crew }
import ./week { Week }

// There's a gain for each evening, and a loss is a negative one.
pub data Placing { crew: Crew, place: Int, gains: List<Int>, purse: Int }

pub fn of(sailed: Week) -> List<Placing> {
  // Every boat is listed with its own purse, the richest first.
  claim result.size == Crew.all.size and every sailors in Crew.all {
    any row in result { row.crew == sailors }
  }

  claim every row in result { row.purse == sailed.purse(row.crew) }
  claim every i in 1..result.size { result[i - 1].purse >= result[i].purse }

  // A boat's place is one more than the number that are richer, so equal purses share one.
  claim every row in result {
    row.place == 1 + Crew.all.count(other => sailed.purse(other) > row.purse)
  }

  Crew.all.map(sailors => placing(sailed, sailors)).sorted_by(row => -row.purse)
}

fn placing(sailed: Week, sailors: Crew) -> Placing {
  purse = sailed.purse(sailors)
  Placing {
    crew: sailors,
    place: 1 + Crew.all.count(other => sailed.purse(other) > purse),
    gains: sailed.results.map(outings => outings[Int(sailors)].gain()),
    purse,
  }
}
