// The page's state: the race that's on, and the week that it may be part of.
import browser
import page
import widgets/toasts
import ./controls
import ./records { Landing }
import ./rules/advice
import ./rules/boat { Helm }
import ./rules/clock
import ./rules/crew { player }
import ./rules/evening { Evening, EveningNumber }
import ./rules/loading
import ./rules/market { Arrival, Fish }
import ./rules/race { Race }
import ./rules/week { Week }
import ./saved_week
import ./sound

// Once the player has landed or given up, the rest of the race is hurried along.
pub type Phase = title | loading | ready | sailing | paused | hurrying | over | week_over

pub var phase = Phase.title
pub var tonight = Race(Evening(1))

// The week as this tab last saved it, or none on a single evening.
pub var this_week: Week? = none

// Whether this tab was sent to the first screen because another had changed the week.
pub var was_overtaken = false

pub live dhow = @tonight.entrant(player).boat
pub live breeze = @tonight.signs(@dhow).pennant.wind
pub live mate = advice.for_boat(@dhow, @breeze, @tonight.tide())
pub live is_sailing = @phase == :sailing

pub fn prepare(number: Int) {
  @this_week = none
  @was_overtaken = false
  line_up(Race(Evening(number)))
  @phase = :ready
}

fn line_up(take start: Race) {
  @tonight = start
  controls.reset()
}

pub fn start_week(first: EveningNumber, in_place_of: Week?) {
  if keep(in_place_of, Week(page.uuid(), first)) { go_on() }
}

pub fn continue_week(seen: Week) {
  var next = seen
  next.abandon()
  if keep(copy seen, next) { go_on() }
}

fn keep(seen: Week?, next: Week) -> Bool {
  if not saved_week.swap(seen, next) {
    give_way()
    return false
  }

  @this_week = next
  @was_overtaken = false
  true
}

fn give_way() {
  @this_week = none
  @was_overtaken = true
  @phase = :title
}

// Nobody should load or sail for an evening that can no longer count. A tab that misses this news
// is stopped when it comes to save.
task follow_other_tabs {
  run while @phase is :loading | :sailing | :paused
    and @this_week is not none
    and @this_week != saved_week.latest

  give_way()
}

// The browser's Back button may bring the page back just as it was left, so the race has to end
// here. If the page is lost without this warning, `continue_week` comes to the same result.
task give_up_on_leaving {
  window.on_pagehide(_ => if @this_week is not none and @phase is :sailing | :paused { give_up() })
}

// Goes to the next loading, or after the last evening to the week's table.
pub fn go_on() {
  if @this_week is some(current) and current.is_over() {
    @phase = :week_over
    return
  }

  set_load([])
  @phase = :loading
}

// The boats are lined up afresh for each choice, so that the picture is true for that load.
pub fn set_load(baskets: [Fish]) {
  if @this_week is some(current) { line_up(current.race_with(loading.in_board_order(baskets))) }
}

pub fn cast_off() {
  var next = copy @this_week else return
  next.cast_off(@tonight.entrant(player).hold)
  if not keep(copy @this_week, next) { return }

  if saved_week.has_failed { toasts.show("The week couldn't be saved. You can play on.") }
  sail_on()
}

// The result is saved as soon as the player's own is known, so that a reload can't change it. The
// rivals take no notice of the player's boat, so those that are then watched come in just the same.
fn settle() {
  current = @this_week else return
  if current.at_sea is none { return }

  var next = copy current, rest = copy @tonight
  rest.play_out()
  next.settle(rest)
  _ = keep(copy @this_week, next)
}

pub fn go_ashore() { @phase = :title }
pub fn sail_on() { @phase = :sailing }

pub fn pause() {
  controls.release_all()
  if @is_sailing { @phase = :paused }
}

pub fn give_up() {
  @tonight.give_up()
  @phase = :hurrying
  settle()
}

fn advance() {
  landed_before = @tonight.market.arrivals.size

  // A boat that has given up lies head to wind.
  helm = if @is_sailing { controls.next_helm() } else { Helm { course: @breeze.from, sheet: 1.0 } }

  @tonight.advance(helm)
  controls.drop_stale_reply()
  for arrival in copy @tonight.market.arrivals[landed_before..] { welcome(arrival) }
  if @is_sailing and @tonight.evening.grills.any(grill => grill.lit_at == @tonight.tick) {
    sound.grill_lit(@tonight.lit_grills().size)
  }

  if @tonight.is_over() { @phase = :over }
  if not @is_sailing { settle() }
}

fn welcome(arrival: Arrival) {
  takings = @tonight.market.takings(arrival.crew)
  if arrival.crew == player {
    if @this_week is none {
      records.note(Landing { evening: @tonight.evening.number, tick: arrival.tick, takings })
    }

    sound.player_landed()
    @phase = :hurrying
  } else if @is_sailing {
    toasts.show("{arrival.crew.title} is in, and sells for {takings.with_commas()} shillings.")
    sound.rival_landed()
  }
}

task keep_time {
  run while @phase is :sailing | :hurrying

  var last_frame = await Window.next_frame()
  var ticks_due = 0.0
  loop {
    now = await Window.next_frame()

    pace = if @phase == :hurrying { 8.0 } else { 1.0 }

    // A hidden tab gets no frames, so a long gap counts as a short one.
    ticks_due += min(now - last_frame, 250.0) * pace * F64(clock.ticks_per_minute) / 1000.0
    last_frame = now

    // Rounding to the nearest tick keeps a jittery 60 Hz screen at one tick to a frame.
    while ticks_due >= 0.5 and @phase is :sailing | :hurrying {
      advance()
      ticks_due -= 1.0
    }
  }
}

// A key that's let go in another window is never reported.
task pause_when_away {
  loop {
    await Window.wait_for(["blur"])
    pause()
  }
}
