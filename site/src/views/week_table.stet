// The end of a week: each boat's gain or loss on each evening, and its final purse.
import browser
import fields
import extra/data_table { column }
import ../game
import ../rules/crew { Crew, player }
import ../rules/placings { Placing }
import ../rules/week { Week, days }
import ./boat_name { BoatName }
import ./save_trouble { SaveTrouble }

table headline(place: Int, is_shared: Bool) -> Str {
  1 | false => "You win the week!"
  1 | true  => "Joint first for the week!"
  2 | false => "Second for the week"
  2 | true  => "Joint second for the week"
  3 | false => "Third for the week"
  3 | true  => "Joint third for the week"
  _ | _     => "Last for the week"
}

pub view WeekTable(week: Week) {
  rows = placings.of(week)
  own = rows.first_where(row => row.crew == player) else return

  <div class="week-end" on.mount={window.scroll_to(0, 0)}>
    <p class="hint">"Evenings {week.first} to {week.number_on(days - 1)}"</p>
    <h1 tabindex="-1" autofocus>
      {headline(own.place, rows.count(row => row.place == own.place) > 1)}
    </h1>
    <SaveTrouble/>
    <Ranking week={week} rows={rows}/>
    <div class="row"><button class="primary" on.click={game.show_title()}>"Menu"</button></div>
  </div>
}

data Line {
  boat: Crew,
  place: Int,
  day0: Text,
  day1: Text,
  day2: Text,
  day3: Text,
  day4: Text,
  purse: Text,
}

Line is fields.Fields

fn line_for(row: Placing) -> Line {
  [day0, day1, day2, day3, day4] = row.gains.map(signed) else panic("the week isn't over")
  Line {
    boat: row.crew,
    place: row.place,
    day0,
    day1,
    day2,
    day3,
    day4,
    purse: row.purse.with_commas(),
  }
}

fn signed(gain: Int) -> Text {
  sign = if gain > 0 { "+" } else if gain < 0 { "−" } else { "" }
  "{sign}{gain.abs().with_commas()}"
}

view Ranking(week: Week, rows: List<Placing>) {
  live columns = [
    column("boat", "Boat", sortable: false),
    column("place", "Place", sortable: false, numeric: true),
  ]
    + List.filled_by(
      days,
      day => column("day{day}", "Evening {week.number_on(day)}", sortable: false, numeric: true),
    )
    + [column("purse", "Purse", sortable: false, numeric: true)]
  live table = data_table.table(rows.map(line_for), line => line.boat.name, @columns)

  <data_table.Table
    table={@table}
    label="The week's gains and losses"
    cards={false}
    class="standings"
  >
    view cell(line, field) {
      match field {
        "boat" => <BoatName sailors={line.boat}/>
        else => "{@table.cell_text(line, field)}"
      }
    }
  </data_table.Table>
}
