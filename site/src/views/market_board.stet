// The cooks' orders, and who has filled them so far.
import ../game
import ../rules/clock
import ../rules/crew { Crew }
import ../rules/loading
import ../rules/market { Fish, Order }

// `kinds` are the fish that the player has, or could load, and `lacking` is said of the others.
// `controls` go beside each fish's name.
pub view MarketBoard(
  kinds: List<Fish>,
  lacking: Str = "not in your hold",
  controls: view(Fish) = view(_) {},
) {
  <section class="board" aria-label="Orders">
    <h2>"Orders at Forodhani"</h2>
    <p class="hint">
      "Shillings a basket, to the first boat that lands one. Dots show how many each boat has. Buying ends at {clock.time_of_day(clock.closing_tick)}."
    </p>
    <ul>
      for fish in Fish.all {
        <FishOrders fish={fish} lack={if kinds.has(fish) { none } else { lacking }}>
          controls(fish)
        </FishOrders>
      }
    </ul>
  </section>
}

view FishOrders(fish: Fish, lack: Str?, children: view()) {
  live carriers = Crew.all.filter(each_crew => game.tonight.entrant(each_crew).hold.has(fish))
  live orders = game.tonight.market.orders.filter(order => order.fish == fish)

  <li class="fish-{fish.name}" class.lacking={lack is not none}>
    <p>
      <span class="name">
        <b>{fish.title}</b>
        <i>{lack else fish.swahili}</i>
      </span>
      for carrier in @carriers { <Tally sailors={carrier} fish={fish}/> }
      children()
    </p>
    <div class="orders">
      for i, order in @orders key i { <Ticket order={order}/> }
    </div>
  </li>
}

view Tally(sailors: Crew, fish: Fish) {
  live baskets = loading.count_of(game.tonight.entrant(sailors).hold, fish)
  live words = "{sailors.title}: {@baskets.with_noun("basket", "baskets")}"

  <span
    class="dot tally"
    role="img"
    aria-label={@words}
    title={@words}
    style.background-color={sailors.color}
  >
    {@baskets}
  </span>
}

view Ticket(order: Order) {
  <div class="order">
    if order.filled_by is some(seller) {
      <s>{order.price.with_commas()}</s>
      <small style.color={seller.color}>{seller.title}</small>
    } else {
      <span>{order.price.with_commas()}</span>
      <small>{order.cook}</small>
    }
  </div>
}
