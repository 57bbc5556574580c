// The first screen: a picture of a race at dusk, how to sail, and which evening to sail on.
import browser
import widgets/dialog
import ../game
import ../picture/camera
import ../picture/easel { Easel }
import ../records
import ../rules/bay
import ../rules/clock
import ../rules/crew { player }
import ../rules/evening { Evening, EveningNumber }
import ../rules/geometry { at }
import ../rules/race { Race }
import ../rules/boat { Helm }
import ../rules/week { Week, days }
import ../saved_week
import ../this_week
import ./best { Best }
import ./help { Lessons }
import ./save_trouble { SaveTrouble }

// The picture is of a real race, stopped just as the wind is turning.
fn posed_race() -> Race {
  var posed = Race(Evening(1))
  for (place, minutes) in [(at(1000.0, 705.0), 23), (at(1050.0, 400.0), 23), (bay.landing, 2)] {
    for _ in 0..minutes * clock.ticks_per_minute {
      posed.advance(Helm { course: posed.entrant(player).boat.place.bearing_to(place), sheet: 0.5 })
    }
  }

  posed
}

fn animate(canvas: HTMLCanvasElement) {
  posed = posed_race()
  var poster = Easel(canvas)
  loop {
    size = await poster.next_frame()
    _ = poster.draw(camera.on_the_town(size), posed, has_marks: false) else return
  }
}

pub view Title() {
  <div class="title">
    <div class="stage">
      <canvas
        class="poster"
        role="img"
        aria-label="Dhows sailing toward Stone Town at dusk"
        on.mount={await animate(element)}
      ></canvas>
    </div>
    <section>
      <h1>"Fish for the Evening Grills"</h1>
      <p>
        "Dusk off Zanzibar. The sea breeze is dying, the tide is running out, and three other dhows want the night market's best orders."
      </p>
      if this_week.was_overtaken {
        <p class="refusal" role="alert">
          "The week has moved on in another tab, and what was saved there stands."
        </p>
      }
      <SaveTrouble/>
      if saved_week.latest is some(kept) { <KeptWeek kept={kept}/> }
      <EveningChooser/>
      <Lessons has_week={true}/>
    </section>
  </div>
}

view EveningChooser() {
  var chosen: EveningNumber? = records.next_evening()

  <form
    class="chooser"
    on.submit={if @chosen is some(number) { game.start_single_evening(number) }}
  >
    <label>
      "Evening"
      <input
        inputmode="numeric"
        aria-invalid={@chosen is none}
        aria-describedby="best"
        value={edit @chosen}
      />
    </label>
    <button class="primary" autofocus disabled={@chosen is none}>"Put to sea"</button>
    <button
      type="button"
      disabled={@chosen is none}
      on.click={if @chosen is some(number) { start_week(number) }}
    >
      "Sail a week"
    </button>
  </form>
  if @chosen is some(number) {
    <Best number={number}/>
  } else {
    <p class="refusal" id="best" role="alert">{evening.number_advice}</p>
  }
}

action start_week(first: EveningNumber) {
  skip if running

  kept = copy saved_week.latest
  if kept is not none {
    is_sure = await dialog.confirm(
      "Start another week?",
      detail: "This browser keeps one week, so the one that it has now will be lost.",
      accept: "Start another",
      decline: "Keep it",
      is_destructive: true,
    )
    if not is_sure { return }
  }

  this_week.start(first, kept)
}

view KeptWeek(kept: Week) {
  day = kept.results.size + Int(kept.at_sea is not none)

  <div class="kept">
    <button on.click={this_week.resume(kept)}>
      if day < days { "Continue the week" } else { "See the week's table" }
    </button>
    <p class="hint" id="kept">
      if day < days {
        "Evening {kept.number_on(day)} is next, day {day + 1} of {days}. "
      }
      "Your purse has {kept.purse(player).with_commas()} shillings."
    </p>
    if kept.at_sea is not none {
      <p class="refusal" id="at-sea">
        "Evening {kept.number_on(day - 1)} was left at sea, so this gives it up. If you're still sailing it in another tab, finish it there first."
      </p>
    }
  </div>
}
