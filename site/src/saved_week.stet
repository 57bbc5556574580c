// The one week that the browser keeps, which every tab shares.
import json { Json }
import storage
import ./rules/week { Week }

data Kept { week: Week? = none }
Kept is Json

// This area outlasts a browser that's killed, which would otherwise give a second try. The usual
// notice of a failed save would lie over a phone's helm, so the page tells of that itself.
live saved = storage.slot("week", Kept {}, area: :unsent, shows_notice: false)

// If a save has failed, this has the change all the same.
pub live latest = @saved.value.week
pub live has_failed = @saved.has_failed
pub live is_unreadable = @saved.is_unreadable

data MovedOn {}

// Saves `next` only if the week is still as this tab last saw it, so that of two tabs, the first to
// save stands. Gives false if it has moved on.
pub fn swap(seen: Week?, next: Week) -> Bool {
  @saved.change(it => {
    if it.week != seen { fail MovedOn {} }
    it.week = next
  }) catch _ {
    @saved.read_again()
    return false
  }

  true
}
