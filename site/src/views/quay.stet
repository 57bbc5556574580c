// Loading for an evening of a week: the bay at 17:30, the purses, the orders and the choice.
import browser
import icons { Icon }
import ../game
import ../rules/clock
import ../rules/crew { Crew, player }
import ../rules/loading
import ../rules/market { Fish }
import ../rules/week { Week, days }
import ../rules/weight
import ../this_week
import ./bay_view { Bay }
import ./boat_name { BoatName, Dot }
import ./market_board { MarketBoard }
import ./save_trouble { SaveTrouble }

live hold = game.tonight.entrant(player).hold

pub view Quay(week: Week) {
  var refused = ""

  fn add(fish: Fish) {
    wanted = @hold + [fish]
    if week.refusal(wanted) is some(why) and why != :too_few {
      @refused = why.words(week.purse(player))
      return
    }

    @refused = ""
    this_week.set_load(wanted)
  }

  fn remove(fish: Fish) {
    position = @hold.find(fish) else {
      @refused = "You have no {fish.name} to take off."
      return
    }

    @refused = ""
    this_week.set_load(@hold[..position] + @hold[position + 1..])
  }

  fn cast_off() {
    match week.refusal(@hold) {
      some(why) => @refused = why.words(week.purse(player))
      none => this_week.pay_and_cast_off()
    }
  }

  purse = week.purse(player)

  <div class="voyage quay" on.mount={window.scroll_to(0, 0)}>
    <div class="stage"><Bay/></div>
    <aside>
      <header>
        <div>
          <h1 tabindex="-1" autofocus>"Evening {game.tonight.evening.number}"</h1>
          <p class="hint" id="day">"Day {week.results.size + 1} of {days}"</p>
        </div>
        <p role="timer" aria-label="Time of day">{clock.time_of_day(game.tonight.tick)}</p>
        <button on.click={game.show_title()}>"Menu"</button>
      </header>
      <SaveTrouble/>
      <Purses week={week}/>
      <MarketBoard kinds={week.kinds(player)} lacking="not caught">
        view controls(fish) {
          <span class="stepper">
            <button class="icon" aria-label="Less {fish.name}" on.click={remove(fish)}>
              <Icon name={icons.minus}/>
            </button>
            <output aria-label="Baskets of {fish.name}">{loading.count_of(@hold, fish)}</output>
            <button class="icon" aria-label="More {fish.name}" on.click={add(fish)}>
              <Icon name={icons.plus}/>
            </button>
          </span>
        }
      </MarketBoard>
      <RivalsLoads/>
      <footer>
        <Reckoning purse={purse}/>
        if not @refused.is_empty() {
          <p class="remark refusal" role="alert">{@refused}</p>
        } else if loading.is_poor(purse) {
          <p class="remark">"You get two baskets for whatever you have."</p>
        } else {
          <p class="remark">"Add baskets with +, at {loading.basket_price.with_commas()} each."</p>
        }
        <p class="hint" id="warning">
          "Leaving or reloading before you land is giving up, and loses your load."
        </p>
        <button class="primary" aria-describedby="warning" on.click={cast_off()}>"Cast off"</button>
      </footer>
    </aside>
  </div>
}

view Purses(week: Week) {
  <ul class="purses" aria-label="Purses">
    for sailors in Crew.all {
      <li>
        <span>
          <Dot sailors={sailors}/>" {if sailors == player { "You" } else { sailors.title }}"
        </span>
        <b>{week.purse(sailors).with_commas()}</b>
      </li>
    }
  </ul>
}

view RivalsLoads() {
  <ul class="loads" aria-label="The rivals' loads">
    for rival in Crew.all.filter(sailors => sailors != player) {
      <li><BoatName sailors={rival}/><i>{listed(game.tonight.entrant(rival).hold)}</i></li>
    }
  </ul>
}

fn listed(baskets: [Fish]) -> Text {
  Fish.all
    .filter(fish => baskets.has(fish))
    .map(fish => "{loading.count_of(baskets, fish)}\u{a0}{fish.name}")
    .join(", ")
}

view Reckoning(purse: Size) {
  live is_too_light = @hold.size < loading.fewest_baskets
  live percent = (100.0 * weight.pace(game.dhow.baskets)).round().to_int_clamped(0, 200) - 100

  <dl class="instruments" aria-live="polite" aria-atomic="true">
    <div><dt>"Baskets"</dt><dd id="baskets">{@hold.size}</dd></div>
    <div><dt>"Cost"</dt><dd id="cost">{loading.cost(purse, @hold.size).with_commas()}</dd></div>
    <div>
      <dt>"Speed"</dt>
      <dd id="pace">
        if @is_too_light {
          "–"
        } else if @percent == 0 {
          "As usual"
        } else {
          "{@percent.abs()}% {if @percent > 0 { "faster" } else { "slower" }}"
        }
      </dd>
    </div>
    <div>
      <dt>"Needs depth"</dt>
      <dd id="draft">
        if @is_too_light { "–" } else { "{game.dhow.draft().to_fixed(2)} m" }
      </dd>
    </div>
  </dl>
}
