// What the player is holding, and the orders that they give, which make a Helm for each tick.
import ./game
import ./rules/advice { Reply }
import ./rules/boat { Helm }
import ./rules/crew { player }
import ./rules/geometry { Vector }
import ./rules/tiller { Key, Tiller }

pub var hands = Tiller(game.tonight.entrant(player).helm)

// The mate's answer to an order to row that started nothing, for as long as it's shown.
pub var reply: Reply? = none

// Starts afresh, for a race that has just been lined up.
pub fn reset() {
  @hands = Tiller(game.tonight.entrant(player).helm)
  @reply = none
}

pub fn hold(key: Key) { @hands.hold(key) }
pub fn release(key: Key) { @hands.release(key) }
pub fn put_finger(id: Int, pixel: Vector) { @hands.fingers.put_down(id, pixel) }
pub fn slide_finger(id: Int, pixel: Vector) { @hands.fingers.slide(id, pixel) }
pub fn lift_finger(id: Int) { @hands.fingers.lift(id) }
pub fn release_all() { @hands.release_all() }

pub fn set_sheet(share: F64) { @hands.set_sheet(share) }
pub fn steer_for(place: Vector) { @hands.steer_for(game.dhow, place) }
pub fn wear_round() { @hands.order_wear(game.dhow, game.breeze) }

pub fn row() {
  refusal = game.dhow.refusal_to_row(game.breeze, game.tonight.tide())
  @reply = refusal.map(why => Reply(why, game.mate, game.tonight.tick))
  if refusal is none { @hands.order_rowing() }
}

pub fn next_helm() -> Helm { @hands.next_helm(game.dhow) }

pub fn drop_stale_reply() {
  if @reply is some(said) and not said.still_stands(game.mate, game.tonight.tick) { @reply = none }
}
