// The keyboard. Every key goes by its place on a US keyboard, which is its `code`, so that Shift
// and other layouts make no difference.
import ./controls
import ./game
import ./rules/tiller { Key }

type Action = wear | row | pause

// These act once for each press.
table action_at(code: Str) -> Action? {
  "Space" => :wear
  "KeyR"  => :row
  "KeyP"  => :pause
  else    => none
}

// These act for as long as they're held.
table key_at(code: Str) -> Key? {
  "ArrowLeft"  => :left
  "ArrowRight" => :right
  "ArrowUp"    => :up
  "ArrowDown"  => :down
  "KeyA"       => :a
  "KeyD"       => :d
  "KeyW"       => :w
  "KeyS"       => :s
  else         => none
}

fn is_for_the_browser(event: KeyEvent) -> Bool { event.ctrl or event.meta or event.alt }

pub fn press(event: KeyEvent) {
  if not game.is_sailing or is_for_the_browser(event) { return }

  if key_at(event.code) is some(key) {
    event.prevent_default()
    controls.hold(key)
  } else if action_at(event.code) is some(chosen) {
    event.prevent_default()
    if event.repeat { return }

    match chosen {
      :wear => controls.wear_round()
      :row => controls.row()
      :pause => game.pause()
    }
  }
}

pub fn release(event: KeyEvent) {
  if key_at(event.code) is some(key) { controls.release(key) }
}

// A key press never leaves a dialog, so the one that's shown during a pause calls this for itself.
pub fn press_in_pause(event: KeyEvent) {
  if ends_pause(event) { game.end_pause() }

  // If Space is still held from a wear, its repeats would press the button that has the focus.
  if event.repeat and action_at(event.code) == :wear { event.prevent_default() }
}

fn ends_pause(event: KeyEvent) -> Bool {
  action_at(event.code) == :pause and not event.repeat and not is_for_the_browser(event)
}

test "P ends a pause with Caps Lock on, but not by being held down" {
  expect ends_pause(KeyEvent { key: "P", code: "KeyP" })
  expect not ends_pause(KeyEvent { key: "p", code: "KeyP", repeat: true })
}
