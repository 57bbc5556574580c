import ./evening { Evening }

const no_lobster: List<Fish> = [:kingfish, :tuna, :octopus, :snapper]

fn load_of(rival: Crew, tonight: Evening, purses: [Size]) -> List<Fish> {
  for_rival(rival, purses, tonight.entries[Int(rival)].hold, tonight.orders)
}

fn rivals_loads(number: Int, purses: [Size]) -> List<Text> {
  Crew.all[1..].map(
    rival => load_of(rival, Evening(number), purses).map(fish => fish.name).join(" ")
  )
}

test "with equal purses, Nyota loads five baskets, Bahati four and Subira three" {
  expect rivals_loads(1, [30_000, 30_000, 30_000, 30_000]) == [
    "lobster lobster kingfish octopus snapper",
    "lobster kingfish tuna snapper",
    "lobster tuna octopus",
  ]
}

test "the richest rival loads most, and of two orders at one price takes the higher fish" {
  expect rivals_loads(2, [98_000, 65_000, 66_000, 33_000]) == [
    "kingfish kingfish tuna octopus",
    "lobster lobster tuna octopus snapper",
    "lobster kingfish octopus",
  ]
}

test "a rival loads no more than it can pay for, but always two baskets" {
  purses: List<Size> = [0, 9999, 24_999, 15_000]
  expect Crew.all[1..].map(rival => load_of(rival, Evening(1), purses).size) == [2, 4, 3]
}

type Thousands = Int where 0 <= it <= 40

test "on any evening, a rival's load is allowed, of its due size, and for the dearest orders" (
  number: Int,
  thousands: [Thousands; 4],
) {
  (tonight, purses) = (Evening(number), thousands.map(it => Size(1000 * it)))
  for n, rival in Crew.all[1..].sorted_by(crew => -purses[Int(crew)]) {
    (kinds, purse) = (tonight.entries[Int(rival)].hold, purses[Int(rival)])
    baskets = (purse / 5000).clamp(2, 5 - n)
    fillable = kinds.flat_map(
      fish => tonight.orders
        .filter(order => order.fish == fish)
        .sorted_by(order => -order.price)[..2]
    )
    dearest = fillable.sorted_by(order => -order.price)[..baskets].map(order => order.fish)
    hold = load_of(rival, tonight, purses)
    expect hold == in_board_order(dearest) and refusal(hold, kinds, purse) is none
  }
}

fn why(hold: List<Fish>, purse: Size = 30_000) -> Text {
  refusal(hold, no_lobster, purse)?.words(purse) else "allowed"
}

test "each refusal says why" {
  six: List<Fish> = [:kingfish, :kingfish, :tuna, :tuna, :octopus, :octopus]
  expect why(six) == "allowed" and cost(30_000, 6) == 30_000
  expect why([:lobster]) == "Your boat doesn't carry lobster this evening."
  expect why([:tuna, :tuna, :tuna]) == "You can take at most two baskets of tuna."
  expect why(six + [:snapper]) == "The hold is full at six baskets."
  expect why([:tuna]) == "Load at least two baskets to cast off."
  expect why(six, purse: 29_999) == "Your 29,999 shillings pay for only 5 baskets."
}

test "a boat with under 10,000 gets two baskets for whatever it has, and no more" {
  purse = each(0, 4000, 9999)
  expect why([:tuna, :tuna], purse: purse) == "allowed" and cost(purse, 2) == purse
  expect why([:tuna, :tuna, :octopus], purse: purse)
    == "With under 10,000 shillings, you get only two baskets."
}
