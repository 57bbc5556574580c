// The keyboard.
import widgets/shortcuts { Command }
import ./game
import ./rules/tiller { Control }

pub type Action = wear | pause

pub const commands: List<Command<Action>> = [
  Command { id: Action.wear, label: "Wear round", keys: "space" },
  Command { id: Action.pause, label: "Pause", keys: "p" },
]

var listener = shortcuts.Listener()

// These go by the key's position, so that Shift and other layouts make no difference.
table control_for(code: Str) -> Control? {
  "ArrowLeft" or "KeyA"  => :to_port
  "ArrowRight" or "KeyD" => :to_starboard
  "ArrowUp" or "KeyW"    => :haul
  "ArrowDown" or "KeyS"  => :ease
  else                   => none
}

pub fn press(event: KeyEvent) {
  if not game.is_sailing or event.ctrl or event.meta or event.alt { return }

  if control_for(event.code) is some(control) {
    event.prevent_default()
    game.hold(control)
  } else if @listener.press(event, commands) is some(chosen) and not event.repeat {
    match chosen {
      :wear => game.wear_round()
      :pause => game.pause()
    }
  }
}

pub fn release(event: KeyEvent) {
  if control_for(event.code) is some(control) { game.release(control) }
}
