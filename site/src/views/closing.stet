// The end of an evening: what the catch sold for, and how the boats compare.
import fields
import extra/data_table { column }
import ../game
import ../rules/clock
import ../rules/crew { Crew, player }
import ../rules/evening
import ../rules/standings { Standing }
import ../rules/week { Week, days }
import ../this_week
import ./chart_view { Chart }
import ./market_board { BoatName }
import ./save_trouble { SaveTrouble }
import ./title { Best }

table headline(rank: Int) -> Str {
  1    => "First to the grills!"
  2    => "Second home"
  3    => "Third home"
  4    => "Last home"
  else => "Still at sea"
}

pub view Closing() {
  live rows = standings.of(game.tonight)

  own = @rows.first_where(row => row.crew == player) else return
  number = game.tonight.evening.number

  <div class="closing">
    <section class="verdict" aria-label="Your evening">
      <p class="hint">
        "Evening {number}"
        if this_week.current is some(current) { ", day {current.results.size} of {days}" }
      </p>
      // The focus goes here, so that a late press of Space doesn't skip the chart.
      <h1 tabindex="-1" autofocus>{headline(own.rank else 0)}</h1>
      <p id="margin">{standings.margin(@rows, own)}</p>
      if own.rank is not none { <Receipt/> }
      if this_week.current is some(current) {
        <p id="purse">
          "Your load cost {current.last_paid(player).with_commas()}, and your purse now has {current.purse(player).with_commas()}."
        </p>
        <SaveTrouble/>
      } else {
        <Best number={number}/>
      }
      <div class="row">
        if this_week.current is some(current) {
          <button class="primary" on.click={this_week.show_loading_or_table()}>
            if current.is_over() { "See the week's table" } else { "Next evening" }
          </button>
        } else {
          <button class="primary" on.click={game.start_single_evening(evening.after(number))}>
            "Next evening"
          </button>
          <button on.click={game.start_single_evening(number)}>"Sail it again"</button>
        }
        <button on.click={game.show_title()}>"Menu"</button>
      </div>
    </section>
    <Chart/>
    <Standings rows={@rows}/>
  </div>
}

view Receipt() {
  <ul class="receipt">
    for i, sale in game.tonight.market.sales(player) key i {
      <li>
        <span>
          "{sale.fish.title} "
          <i>
            if sale.cook is some(cook) { "to {cook}" } else { "for salting" }
          </i>
        </span>
        <b>{sale.price.with_commas()}</b>
      </li>
    }
    <li class="total">
      <span>"Shillings"</span><b>{game.tonight.market.takings(player).with_commas()}</b>
    </li>
  </ul>
}

data Line {
  boat: Crew,
  landed: Text,
  miles: Text,
  wears: Int,
  aground: Text,
  takings: Text,
  cost: Text,
  purse: Text,
}

Line is fields.Fields

fn line_for(row: Standing, current: Week?) -> Line {
  Line {
    boat: row.crew,
    landed: row.landed_at.map(clock.time_of_day) else "At sea",
    miles: row.miles.to_fixed(1),
    wears: row.wears,
    aground: if row.minutes_aground == 0 { "–" } else { "{row.minutes_aground} min" },
    takings: row.takings.with_commas(),
    cost: current?.last_paid(row.crew).with_commas() else "",
    purse: current?.purse(row.crew).with_commas() else "",
  }
}

view Standings(rows: List<Standing>) {
  live columns = [
    column("boat", "Boat", sortable: false),
    column("landed", "Landed", sortable: false, numeric: true),
    column("miles", "Miles sailed", sortable: false, numeric: true),
    column("wears", "Wears", sortable: false, numeric: true),
    column("aground", "Aground", sortable: false, numeric: true),
    column("takings", "Shillings", sortable: false, numeric: true),
    column("cost", "Cost", sortable: false, hidden: this_week.current is none, numeric: true),
    column("purse", "Purse", sortable: false, hidden: this_week.current is none, numeric: true),
  ]
  live table = data_table.table(
    rows.map(row => line_for(row, this_week.current)),
    line => line.boat.name,
    @columns,
  )

  <data_table.Table table={@table} label="The boats, in order of arrival" class="standings">
    view cell(line, field) {
      match field {
        "boat" => <BoatName sailors={line.boat}/>
        else => "{@table.cell_text(line, field)}"
      }
    }
  </data_table.Table>
}
