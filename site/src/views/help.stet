// How to sail, which is shown on the first screen and during a pause.
import icons { Icon }
import widgets/dialog
import ../game
import ../keys
import ../this_week
import ./helm_panel

pub view Lessons(has_week: Bool = false) {
  <ul class="lessons">
    <li>
      <Icon name={icons.sailboat}/>
      <p>
        <b>"Steer"</b>
        " with ← →, or press on the water. "
        <b>"Trim"</b>
        " with ↑ ↓ or the slider, to keep it in the green."
      </p>
    </li>
    <li>
      <Icon name={icons.flame}/>
      <p>
        <b>"Read the smoke."</b>
        " It streams downwind, further in more breeze. The wind turns ashore first, and you can't sail straight into it."
      </p>
    </li>
    <li>
      <Icon name={icons.move_up_right}/>
      <p>
        <b>"A marker"</b>
        " at the edge stands in for smoke that you can't see. It sits toward its grill, and its arrow points downwind."
      </p>
    </li>
    <li>
      <Icon name={icons.refresh_cw}/>
      <p>
        <b>"Wear round"</b>
        " with Space or the button, to change the sail's side. The boat loops downwind to do it, so leave room."
      </p>
    </li>
    <li>
      <Icon name={icons.kayak}/>
      <p>
        <b>"Row"</b>
        " with R or the button, for 4 knots in light air, but not into the wind. You have two spells of five minutes each evening."
      </p>
    </li>
    <li>
      <Icon name={icons.anchor}/>
      <p><b>"Mind the ebb."</b>" Pale water is a shortcut until the white surf reaches it."</p>
    </li>
    if has_week {
      <li>
        <Icon name={icons.coins}/>
        <p>
          <b>"A week"</b>
          " is five evenings on one purse, with no second tries. Buy two to six baskets for each. More can earn more, but make you slower and deeper."
        </p>
      </li>
    }
  </ul>
}

pub view Paused() {
  <dialog.Dialog
    class="pause"
    aria-label="Paused"
    on.close={game.end_pause()}
    on.keydown={keys.press_in_pause(event)}
  >
    // On a phone, this lies over the helm's own count.
    <div class="pause-heading"><h2>"Paused"</h2><p>"{helm_panel.spells_left} at the oars"</p></div>
    <Lessons/>
    <div class="row">
      <button class="primary" autofocus on.click={game.end_pause()}>"Sail on"</button>
      if this_week.current is none {
        <button on.click={game.start_single_evening(game.tonight.evening.number)}>
          "Start over"
        </button>
      }
      <button on.click={game.give_up()}>"Give up"</button>
    </div>
  </dialog.Dialog>
}
