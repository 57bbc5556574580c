// The keyboard.
import widgets/shortcuts { Command }
import ./game
import ./rules/tiller { Key }

pub type Action = wear | row | pause

const pause_key = "p"

pub const commands: List<Command<Action>> = [
  Command { id: Action.wear, label: "Wear round", keys: "space" },
  Command { id: Action.row, label: "Row", keys: "r" },
  Command { id: Action.pause, label: "Pause", keys: pause_key },
]

var listener = shortcuts.Listener()

// These go by the key's position, so that Shift and other layouts make no difference.
table key_at(code: Str) -> Key? {
  "ArrowLeft"  => :left
  "ArrowRight" => :right
  "ArrowUp"    => :up
  "ArrowDown"  => :down
  "KeyA"       => :a
  "KeyD"       => :d
  "KeyW"       => :w
  "KeyS"       => :s
  else         => none
}

pub fn press(event: KeyEvent) {
  if not game.is_sailing or event.ctrl or event.meta or event.alt { return }

  if key_at(event.code) is some(key) {
    event.prevent_default()
    game.hold(key)
  } else if @listener.press(event, commands) is some(chosen) and not event.repeat {
    match chosen {
      :wear => game.wear_round()
      :row => game.row()
      :pause => game.pause()
    }
  }
}

pub fn release(event: KeyEvent) {
  if key_at(event.code) is some(key) { game.release(key) }
}

// A key press never leaves a dialog, so the one that's shown during a pause asks this for itself.
pub fn ends_pause(event: KeyEvent) -> Bool {
  shortcuts.keys_of(event) == pause_key and not event.repeat
}

test "P ends a pause with Caps Lock on, but not by being held down" {
  expect ends_pause(KeyEvent { key: "P", code: "KeyP" })
  expect not ends_pause(KeyEvent { key: "p", code: "KeyP", repeat: true })
}
