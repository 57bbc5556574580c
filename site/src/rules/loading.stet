// What a boat may load for an evening of a week, what that costs, and what the rivals choose. This
// file knows nothing of the weather.
import ./crew { Crew, player }
import ./market { Fish, Order }

pub const basket_price = 5000
pub const fewest_baskets = 2
const most_baskets = 6
const most_of_a_kind = 2

// Such a boat gets the fewest baskets, for whatever it has.
pub fn is_poor(purse: Size) -> Bool { purse < fewest_baskets * basket_price }

pub fn affordable(purse: Size) -> Size { max(fewest_baskets, purse / basket_price) }

pub fn cost(purse: Size, baskets: Size) -> Int {
  claim result == if purse < 10_000 { purse } else { 5000 * baskets }

  if is_poor(purse) { purse } else { baskets * basket_price }
}

pub fn count_of(hold: [Fish], fish: Fish) -> Size { hold.count(held => held == fish) }

pub spec fn is_allowed(hold: [Fish], kinds: [Fish], purse: Int) -> Bool {
  2 <= hold.size <= 6
    and (5000 * hold.size <= purse or hold.size == 2)
    and every fish in hold { kinds.has(fish) and hold.count(held => held == fish) <= 2 }
}

pub type Refusal = not_carried(Fish) | too_many_of(Fish) | too_many | too_dear | too_few

// Why a boat that carries these kinds can't cast off with this hold, if it can't. Having too few
// comes last, so that a hold that's still being filled hears of any other fault.
pub fn refusal(hold: [Fish], kinds: [Fish], purse: Size) -> Refusal? {
  claim (result is none) == is_allowed(hold, kinds, purse)

  if hold.first_where(fish => not kinds.has(fish)) is some(fish) { return :not_carried(fish) }
  if hold.first_where(fish => count_of(hold, fish) > most_of_a_kind) is some(fish) {
    return :too_many_of(fish)
  }

  if hold.size > most_baskets { return :too_many }
  if hold.size > affordable(purse) { return :too_dear }
  if hold.size < fewest_baskets { return :too_few }

  none
}

pub fn Refusal.words(self, purse: Size) -> Text {
  match self {
    :not_carried(fish) => "Your boat doesn't carry {fish.name} this evening."
    :too_many_of(fish) => "You can take at most two baskets of {fish.name}."
    :too_many => "The hold is full at six baskets."
    :too_dear if is_poor(purse) => "With under 10,000 shillings, you get only two baskets."
    :too_dear => "Your {purse.with_commas()} shillings pay for only {affordable(purse)} baskets."
    :too_few => "Load at least two baskets to cast off."
  }
}

// The richest rival wants five baskets, the next four and the poorest three. `purses` has one for
// each crew, and a tie goes to the crew that's listed first.
fn baskets_wanted(rival: Crew, purses: [Size]) -> Int {
  own = purses[Int(rival)]
  5 - Crew.all.count(other => {
    theirs = purses[Int(other)]
    other != player and (theirs > own or (theirs == own and Int(other) < Int(rival)))
  })
}

// A rival loads for the dearest orders that it could fill, and at equal prices for the fish that's
// higher on the board.
pub fn for_rival(rival: Crew, purses: [Size], kinds: [Fish], orders: [Order]) -> List<Fish> {
  baskets = min(baskets_wanted(rival, purses), affordable(purses[Int(rival)]))
  var hold = List<Fish>()
  for order in orders.sorted_by(order => (-order.price, Int(order.fish))) {
    has_room = hold.size < baskets and count_of(hold, order.fish) < most_of_a_kind
    if has_room and kinds.has(order.fish) { hold.push(order.fish) }
  }

  in_board_order(hold)
}

pub fn in_board_order(hold: [Fish]) -> List<Fish> { hold.sorted_by(fish => Int(fish)) }
