// The instruments, the sheet, and the orders to wear round and to row.
import icons { Icon }
import ../controls
import ../game
import ../rules/crew { player }
import ../rules/sail

live wind_angle = game.dhow.wind_angle(game.breeze)
live best_sheet = sail.best_sheet(@wind_angle.abs())
pub live spells_left = "{game.dhow.oars.spells_left().with_noun("spell", "spells")} left"

fn percent(share: F64) -> Int { (share * 100.0).round().to_int_clamped(0, 100) }

pub view HelmPanel() {
  <section class="helm" aria-label="Your boat">
    <dl class="instruments">
      <div><dt>"Speed"</dt><dd id="speed">"{game.dhow.knots.to_fixed(1)} kn"</dd></div>
      <div><dt>"Breeze"</dt><dd id="breeze">"{game.breeze.knots.to_fixed(0)} kn"</dd></div>
      <div><dt>"Off wind"</dt><dd id="off-wind">"{@wind_angle.abs().to_fixed(0)}°"</dd></div>
      <div><dt>"Tide"</dt><dd id="tide">"{game.tonight.tide().to_fixed(1)} m"</dd></div>
    </dl>
    <SheetSlider/>
    <button
      class="wear"
      class.primary={game.mate == :backed}
      disabled={not game.is_sailing or game.dhow.rig != :set}
      on.click={controls.wear_round()}
    >
      <Icon name={icons.refresh_cw}/>"Wear round"
    </button>
    <button
      class="oars"
      class.rowing={game.tonight.is_rowing(player)}
      aria-describedby="spells"
      disabled={not game.is_sailing}
      on.click={controls.row()}
    >
      <Icon name={icons.kayak}/>"Row"
    </button>
    <p class="yard">"Sail to {game.dhow.side.name}"</p>
    <p id="spells">{@spells_left}</p>
  </section>
}

// The green band is where the sail pulls best on the present heading.
view SheetSlider() {
  <div class="trim">
    <div class="trim-track" aria-hidden="true">
      <div
        class="trim-band"
        style.left="{percent(@best_sheet - sail.sheet_tolerance)}%"
        style.right="{100 - percent(@best_sheet + sail.sheet_tolerance)}%"
      ></div>
    </div>
    <input
      type="range"
      aria-label="Sheet"
      min="0"
      max="100"
      disabled={not game.is_sailing}
      value={percent(controls.hands.helm.sheet)}
      on.input={controls.set_sheet(F64(value) / 100.0)}
    />
    <div class="trim-ends" aria-hidden="true">
      <span>"↑ Haul in"</span><span>"Ease out ↓"</span>
    </div>
  </div>
}
