// Fish for the Evening Grills: race a dhow home to a Zanzibar night market.
import browser
import icons { Icon }
import widgets/dialog
import widgets/toasts
import ./controls
import ./game
import ./keys
import ./rules/clock
import ./rules/crew { player }
import ./sound
import ./taps
import ./this_week
import ./views/bay_view { Bay }
import ./views/closing { Closing }
import ./views/helm_panel { HelmPanel }
import ./views/help { Paused }
import ./views/quay { Quay }
import ./views/market_board { MarketBoard }
import ./views/title { Title }
import ./views/week_table { WeekTable }

view Page() {
  <main
    class="dark"
    on.mount={taps.listen()}
    on.keydown={keys.press(event)}
    on.keyup={keys.release(event)}
  >
    match game.phase {
      :title => <Title/>
      :loading => if this_week.current is some(week) { <Quay week={week}/> }
      :over => <Closing/>
      :week_over => if this_week.current is some(week) { <WeekTable week={week}/> }
      else => <Voyage/>
    }
    <toasts.ToastList/>
    <dialog.ConfirmDialog/>
  </main>
}

view Voyage() {
  <div class="voyage" on.mount={window.scroll_to(0, 0)}>
    <div class="stage">
      <Bay/>
      <Callout/>
    </div>
    <aside>
      <Heading/>
      <HelmPanel/>
      <MarketBoard kinds={game.tonight.entrant(player).hold}/>
    </aside>
    if game.phase == :paused { <Paused/> }
  </div>
}

view Heading() {
  <header>
    <div>
      <h1>"Evening {game.tonight.evening.number}"</h1>
      <p id="grills">
        "{game.tonight.lit_grills().size} of {game.tonight.evening.grills.size} grills lit"
      </p>
    </div>
    <p role="timer" aria-label="Time of day">{clock.time_of_day(game.tonight.tick)}</p>
    <button
      class="icon"
      aria-label="Sound"
      title="Sound"
      aria-pressed={sound.is_on}
      on.click={sound.toggle()}
    >
      <Icon name={if sound.is_on { icons.volume_2 } else { icons.volume_x }}/>
    </button>
    <button
      class="icon"
      aria-label="Pause"
      title="Pause (P)"
      disabled={not game.is_sailing}
      on.click={game.pause()}
    >
      <Icon name={icons.pause}/>
    </button>
  </header>
}

view Callout() {
  <div class="callout" class.urgent={game.is_sailing and game.mate.is_urgent}>
    <p role="status">
      match game.phase {
        :ready => "Yours is the gold dhow. Race her to the ring at the jetty."
        :hurrying => "The other boats are coming in…"
        else => "{controls.reply?.why.words else game.mate.words}"
      }
    </p>
    if game.phase == :ready {
      <button class="primary" autofocus on.click={game.cast_off()}>"Cast off"</button>
    }
  </div>
}
