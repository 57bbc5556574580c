// The one week that the browser keeps, which every tab shares.
import json { Json }
import storage
import ./rules/week { Week }

data Kept { week: Week? = none }
Kept is Json

// This area outlasts a browser that's killed, which would otherwise give a second try.
live saved = storage.slot("week", Kept {}, area: :unsent)

pub live latest = @saved.value.week

data MovedOn {}

// Saves `next` only if the week is still as this tab last saw it, so that of two tabs, the first to
// save stands. Gives false if it has moved on.
pub fn swap(seen: Week?, next: Week) -> Bool {
  @saved.change(it => {
    if it.week != seen { fail MovedOn {} }
    it.week = next
  }) catch _ {
    @saved.read_again()
    return false
  }

  true
}
