// The player's best on one evening, for the first screen and the closing one.
import ../records
import ../rules/clock

pub view Best(number: Int) {
  <p class="hint" id="best">
    if records.best_on(number) is some(best) {
      "Your best on this evening: home at {clock.time_of_day(best.tick)}, for {best.takings.with_commas()} shillings."
    } else {
      "Each evening has its own wind and tide, the same for everyone."
    }
  </p>
}
