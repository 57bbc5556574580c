// The week that this tab is playing. It's saved as it starts, on casting off and with each result,
// and dropped if another tab has saved first.
import browser
import page
import widgets/toasts
import ./game
import ./rules/crew { player }
import ./rules/evening { EveningNumber }
import ./rules/loading
import ./rules/market { Fish }
import ./rules/week { Week }
import ./saved_week

// The week as this tab last saved it, or none on a single evening.
pub var current: Week? = none

// Whether this tab was sent to the first screen because another had changed the week.
pub var was_overtaken = false

pub fn start(first: EveningNumber, in_place_of: Week?) {
  if save_or_drop(in_place_of, Week(page.uuid(), first)) { show_loading_or_table() }
}

pub fn resume(seen: Week) {
  var next = seen
  next.abandon()
  if save_or_drop(copy seen, next) { show_loading_or_table() }
}

// A single evening leaves the saved week as it is.
pub fn put_aside() {
  @current = none
  @was_overtaken = false
}

pub fn show_loading_or_table() {
  if @current is some(week) and week.is_over() { game.show_week_table() } else { set_load([]) }
}

// The boats are lined up afresh for each choice, so that the picture is true for that load.
pub fn set_load(baskets: [Fish]) {
  if @current is some(week) {
    game.show_loading(week.race_with(loading.in_board_order(baskets)))
  }
}

pub fn pay_and_cast_off() {
  var next = copy @current else return
  next.cast_off(game.tonight.entrant(player).hold)
  if not save_or_drop(copy @current, next) { return }

  if saved_week.has_failed { toasts.show("The week couldn't be saved. You can play on.") }
  game.cast_off()
}

// This is called once, as soon as the player's own result is known, so that a reload can't change
// it. The rivals take no notice of the player's boat, so those that are then watched come in just
// the same. A single evening has nothing to save here.
pub fn save_result() {
  var next = copy @current else return
  var rest = copy game.tonight
  rest.play_out()
  next.settle(rest)
  _ = save_or_drop(copy @current, next)
}

// Saves `next` in place of `seen`. If another tab has saved since, this drops the week instead, and
// gives false.
fn save_or_drop(seen: Week?, next: Week) -> Bool {
  if not saved_week.swap(seen, next) {
    drop_as_overtaken()
    return false
  }

  @current = next
  @was_overtaken = false
  true
}

fn drop_as_overtaken() {
  @current = none
  @was_overtaken = true
  game.show_title()
}

// Nobody should load or sail for an evening that can no longer count. A tab that misses this news
// is stopped when it comes to save.
task follow_other_tabs {
  run while game.phase is :loading | :sailing | :paused
    and @current is not none
    and @current != saved_week.latest

  drop_as_overtaken()
}

// The browser's Back button may bring the page back just as it was left, so the race has to end
// here. If the page is lost without this warning, `resume` comes to the same result.
task give_up_on_leaving {
  window.on_pagehide(_ => if @current is not none { game.give_up() })
}
