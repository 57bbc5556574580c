// Five evenings in a row, and what each boat has paid and sold on them.
import json { Json }
import ./crew { Crew, player }
import ./evening { Evening, EveningNumber }
import ./loading
import ./market { Fish }
import ./race { Race }

pub const days = 5
pub const first_purse = 30_000

// One boat's part in one evening.
pub data Outing { hold: List<Fish>, paid: Size, sales: Size = 0 } where 2 <= hold.size <= 6
pub Outing is Json

pub fn Outing.gain(self) -> Int { @sales - @paid }

// Each evening has an outing for each crew. They're `at_sea` from casting off until the evening has
// its result. The id tells apart two weeks that begin on the same evening.
pub type Week {
  pub readonly id: Text,
  pub readonly first: EveningNumber,
  pub readonly results: List<List<Outing>> = [],
  pub readonly at_sea: List<Outing>? = none,
}
  claim every outings in @results { outings.size == Crew.all.size }
  claim if @at_sea is some(outings) { outings.size == Crew.all.size }
  // There's no sixth evening.
  claim @results.size + Int(@at_sea is not none) <= 5
  // No purse is ever negative.
  claim every sailors in Crew.all { balance(@results, @at_sea, sailors) >= 0 }
  // A result is never changed or taken back.
  claim every method {
    @id == old @id and @first == old @first and (old @results).is_prefix_of(@results)
  }

pub Week is Json

// 30,000, plus a boat's sales, less what it has paid.
spec fn balance(results: [List<Outing>], at_sea: List<Outing>?, sailors: Crew) -> Int {
  sales = results.sum(outings => outings[Int(sailors)].sales)
  paid = results.sum(outings => outings[Int(sailors)].paid)
  paid_tonight = if at_sea is some(outings) { outings[Int(sailors)].paid } else { 0 }
  30_000 + sales - paid - paid_tonight
}

pub fn Week.new(id: Text, first: EveningNumber) -> Week { Week { id, first } }

pub fn Week.purse(self, sailors: Crew) -> Size {
  claim result == balance(@results, @at_sea, sailors)

  staked = if @at_sea is some(outings) { outings[Int(sailors)].paid } else { 0 }
  first_purse + @results.sum(outings => outings[Int(sailors)].gain()) - staked
}

// What a boat paid on the latest evening that has a result.
pub fn Week.last_paid(self, sailors: Crew) -> Size {
  @results[@results.size - 1][Int(sailors)].paid
}

pub fn Week.is_over(self) -> Bool { @results.size == days }

// The days are counted from 0.
pub fn Week.number_on(self, day: Size) -> EveningNumber {
  claim if day < 5 {
    result == @first + day - (if @first + day > 999_999 { 999_999 } else { 0 })
  }

  evening.after(@first, days: day)
}

// The first evening that has no result, with the catch that it has when it's sailed by itself.
fn Week.tonight(self) -> Evening { Evening(@number_on(@results.size)) }

pub fn Week.kinds(self, sailors: Crew) -> List<Fish> { @tonight().entries[Int(sailors)].hold }

fn Week.rivals_hold(self, rival: Crew) -> List<Fish> {
  loading.for_rival(
    rival,
    Crew.all.map(sailors => @purse(sailors)),
    @kinds(rival),
    @tonight().orders,
  )
}

// The race that the player would cast off in with this hold.
pub fn Week.race_with(self, hold: List<Fish>) -> Race {
  require @at_sea is none

  holds = Crew.all.map(sailors => if sailors == player { hold } else { @rivals_hold(sailors) })
  Race(@tonight().loaded(holds))
}

pub fn Week.refusal(self, hold: [Fish]) -> loading.Refusal? {
  loading.refusal(hold, @kinds(player), @purse(player))
}

// Every boat pays for its load.
pub fn Week.cast_off(edit self, hold: List<Fish>) {
  require @at_sea is none and not @is_over()

  spec before = old self
  claim @results == before.results
  claim @at_sea is some(outings)
    and outings[Int(player)].hold == hold
    and every sailors in Crew.all {
      spec outing = outings[Int(sailors)]
      spec had = before.purse(sailors)
      loading.is_allowed(outing.hold, before.kinds(sailors), had)
        and outing.paid == (if had < 10_000 { had } else { 5000 * outing.hold.size })
        and @purse(sailors) == had - outing.paid
    }

  @at_sea = Crew.all.map(
    sailors => @outing(sailors, if sailors == player { hold } else { @rivals_hold(sailors) })
  )
}

fn Week.outing(self, sailors: Crew, hold: List<Fish>) -> Outing {
  require loading.refusal(hold, @kinds(sailors), @purse(sailors)) is none

  Outing { hold, paid: loading.cost(@purse(sailors), hold.size) }
}

// The evening that's at sea, with the loads that were paid for.
fn Week.paid_for(self) -> Evening {
  outings = @at_sea else panic("no boat is at sea")
  @tonight().loaded(outings.map(outing => outing.hold))
}

// Enters the result of the evening that's at sea.
pub fn Week.settle(edit self, race: Race) {
  require @at_sea is not none and race.is_over() and race.evening == @paid_for()

  spec before = old self
  claim @at_sea is none and @results.size == before.results.size + 1
  claim before.at_sea is some(outings) and every sailors in Crew.all {
    spec sales = race.market.takings(sailors)
    spec entered = @results[before.results.size][Int(sailors)]
    entered.hold == outings[Int(sailors)].hold
      and entered.paid == outings[Int(sailors)].paid
      and entered.sales == sales
      and balance(@results, @at_sea, sailors)
        == balance(before.results, before.at_sea, sailors) + sales
  }

  var outings = @at_sea.take() else panic("no boat is at sea")
  for sailors in Crew.all { outings[Int(sailors)].sales = race.market.takings(sailors) }
  @results.push(outings)
}

// An evening that was left at sea counts as given up, and the rivals sail it without the player.
pub fn Week.abandon(edit self) {
  claim @at_sea is none
    and balance(@results, @at_sea, player) == old balance(@results, @at_sea, player)
  claim @results.size == old @results.size + Int(old @at_sea is not none)

  if @at_sea is none { return }

  var race = Race(@paid_for())
  race.play_out()
  @settle(race)
}
