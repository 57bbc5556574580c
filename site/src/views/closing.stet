// The end of an evening: what the catch sold for, and how the boats compare.
import fields
import extra/data_table { Column, column }
import ../game
import ../rules/clock
import ../rules/crew { Crew, player }
import ../rules/evening
import ../rules/standings { Standing }
import ../rules/week { Week, days }
import ../this_week
import ./best { Best }
import ./boat_name { BoatName }
import ./chart_view { Chart }
import ./save_trouble { SaveTrouble }

table headline(rank: Int) -> Str {
  1    => "First to the grills!"
  2    => "Second home"
  3    => "Third home"
  4    => "Last home"
  else => "Still at sea"
}

pub view Closing() {
  live rows = standings.of(game.tonight)

  <div class="closing">
    if this_week.current is some(week) {
      <EndOfWeeksEvening week={week} rows={@rows}/>
    } else {
      <EndOfSingleEvening rows={@rows}/>
    }
  </div>
}

view EndOfSingleEvening(rows: List<Standing>) {
  number = game.tonight.evening.number

  <Verdict occasion="Evening {number}" rows={rows}>
    <Best number={number}/>
    <div class="row">
      <button class="primary" on.click={game.start_single_evening(evening.after(number))}>
        "Next evening"
      </button>
      <button on.click={game.start_single_evening(number)}>"Sail it again"</button>
      <button on.click={game.show_title()}>"Menu"</button>
    </div>
  </Verdict>
  <Chart/>
  <Standings lines={rows.map(line_for)}/>
}

view EndOfWeeksEvening(week: Week, rows: List<Standing>) {
  number = game.tonight.evening.number

  <Verdict occasion="Evening {number}, day {week.results.size} of {days}" rows={rows}>
    <p id="purse">
      "Your load cost {week.last_paid(player).with_commas()}, and your purse now has {week.purse(player).with_commas()}."
    </p>
    <SaveTrouble/>
    <div class="row">
      <button class="primary" on.click={this_week.show_loading_or_table()}>
        if week.is_over() { "See the week's table" } else { "Next evening" }
      </button>
      <button on.click={game.show_title()}>"Menu"</button>
    </div>
  </Verdict>
  <Chart/>
  <Standings
    lines={rows.map(row => line_with_money(row, week))}
    more_columns={[figures("cost", "Cost"), figures("purse", "Purse")]}
  />
}

// How the player did, followed by whatever this kind of evening has to add.
view Verdict(occasion: Str, rows: List<Standing>, children: view()) {
  own = rows.first_where(row => row.crew == player) else return

  <section class="verdict" aria-label="Your evening">
    <p class="hint">{occasion}</p>
    // The focus goes here, so that a late press of Space doesn't skip the chart.
    <h1 tabindex="-1" autofocus>{headline(own.rank else 0)}</h1>
    <p id="margin">{standings.margin(rows, own)}</p>
    if own.rank is not none { <Receipt/> }
    children()
  </section>
}

view Receipt() {
  <ul class="receipt">
    for i, sale in game.tonight.market.sales(player) key i {
      <li>
        <span>
          "{sale.fish.title} "
          <i>
            if sale.cook is some(cook) { "to {cook}" } else { "for salting" }
          </i>
        </span>
        <b>{sale.price.with_commas()}</b>
      </li>
    }
    <li class="total">
      <span>"Shillings"</span><b>{game.tonight.market.takings(player).with_commas()}</b>
    </li>
  </ul>
}

// Only a week shows the cost and the purse.
data Line {
  boat: Crew,
  landed: Text,
  miles: Text,
  wears: Int,
  aground: Text,
  takings: Text,
  cost: Text = "",
  purse: Text = "",
}

Line is fields.Fields

fn line_for(row: Standing) -> Line {
  Line {
    boat: row.crew,
    landed: row.landed_at.map(clock.time_of_day) else "At sea",
    miles: row.miles.to_fixed(1),
    wears: row.wears,
    aground: if row.minutes_aground == 0 { "–" } else { "{row.minutes_aground} min" },
    takings: row.takings.with_commas(),
  }
}

fn line_with_money(row: Standing, week: Week) -> Line {
  Line {
    ..line_for(row),
    cost: week.last_paid(row.crew).with_commas(),
    purse: week.purse(row.crew).with_commas(),
  }
}

fn figures(field: Str, label: Str) -> Column {
  column(field, label, sortable: false, numeric: true)
}

view Standings(lines: List<Line>, more_columns: List<Column> = []) {
  live columns = [
    column("boat", "Boat", sortable: false),
    figures("landed", "Landed"),
    figures("miles", "Miles sailed"),
    figures("wears", "Wears"),
    figures("aground", "Aground"),
    figures("takings", "Shillings"),
  ] + more_columns
  live table = data_table.table(lines, line => line.boat.name, @columns)

  <data_table.Table table={@table} label="The boats, in order of arrival" class="standings">
    view cell(line, field) {
      match field {
        "boat" => <BoatName sailors={line.boat}/>
        else => "{@table.cell_text(line, field)}"
      }
    }
  </data_table.Table>
}
