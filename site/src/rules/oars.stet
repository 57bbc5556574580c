// A crew's two spells at the oars.
//
// The claims spell out two spells of 5 * 60 ticks, in place of `spells` and `spell_ticks`. That's
// on purpose, so that a slip in a constant fails a proof.
import ./clock

// A boat that's being rowed settles at no less than this, whatever its load.
pub const knots = 4.0

pub const spell_ticks = 5 * clock.ticks_per_minute
const spells = 2

// One count tells all, since a spell that has begun is always rowed to its end.
pub type Oars { pub readonly ticks_rowed: Int = 0 }
  // No crew rows for more than two spells of five minutes.
  claim 0 <= @ticks_rowed <= 2 * 5 * 60

pub fn Oars.new() -> Oars { Oars {} }

pub fn Oars.are_out(self) -> Bool {
  claim result == (0 < @ticks_rowed < 5 * 60 or 5 * 60 < @ticks_rowed < 10 * 60)

  @ticks_rowed % spell_ticks != 0
}

// This doesn't count a spell that's under way.
pub fn Oars.spells_left(self) -> Int {
  claim result == (if @ticks_rowed == 0 { 2 } else if @ticks_rowed <= 5 * 60 { 1 } else { 0 })

  (spells * spell_ticks - @ticks_rowed) / spell_ticks
}

// The oars after one more tick of rowing.
pub fn Oars.pulled(self) -> Oars {
  proved require @are_out() or @spells_left() > 0

  Oars { ticks_rowed: @ticks_rowed + 1 }
}

// Why an order to row starts nothing, in the mate's words.
pub table Refusal | words: Str {
  under_way       | "We're rowing already."
  none_left       | "No spell is left. The crew is spent."
  already_faster  | "We're already faster than the oars."
  aground         | "Oars won't help while we're aground."
  in_irons        | "Too near the wind to row. Steer out of the red wedge."
  swinging        | "Oars won't help until the yard is round."
  sail_is_faster  | "The sail will take us faster than the oars."
  blocked         | "Oars won't help. There's no way through."
}
