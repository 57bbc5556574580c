// Runs the race that's on, and knows which screen is showing.
import browser
import widgets/toasts
import ./controls
import ./records { Landing }
import ./rules/advice
import ./rules/boat { Helm }
import ./rules/clock
import ./rules/crew { player }
import ./rules/evening { Evening }
import ./rules/market { Arrival }
import ./rules/race { Race }
import ./sound
import ./this_week

// Once the player has landed or given up, the rest of the race is hurried along.
pub type Phase = title | loading | ready | sailing | paused | hurrying | over | week_over

pub var phase = Phase.title
pub var tonight = Race(Evening(1))

pub live dhow = @tonight.entrant(player).boat
pub live breeze = @tonight.signs(@dhow).pennant.wind
pub live mate = advice.for_boat(@dhow, @breeze, @tonight.tide())
pub live is_sailing = @phase == :sailing

pub fn show_title() { @phase = :title }
pub fn show_week_table() { @phase = :week_over }

// The boats wait at the start until the player casts off.
pub fn start_single_evening(number: Int) {
  this_week.put_aside()
  line_up(Race(Evening(number)))
  @phase = :ready
}

pub fn show_loading(take start: Race) {
  line_up(start)
  @phase = :loading
}

fn line_up(take start: Race) {
  @tonight = start
  controls.reset()
}

pub fn cast_off() { @phase = :sailing }
pub fn end_pause() { @phase = :sailing }

pub fn pause() {
  controls.release_all()
  if @is_sailing { @phase = :paused }
}

// Only a player who's still racing has anything to give up.
pub fn give_up() {
  if @phase is not :sailing | :paused { return }

  @tonight.give_up()
  @phase = :hurrying
  this_week.save_result()
}

fn advance() {
  (was_sailing, landed_before) = (@is_sailing, @tonight.market.arrivals.size)

  // A boat that has given up lies head to wind.
  helm = if @is_sailing { controls.next_helm() } else { Helm { course: @breeze.from, sheet: 1.0 } }

  @tonight.advance(helm)
  controls.drop_stale_reply()
  for arrival in copy @tonight.market.arrivals[landed_before..] { welcome(arrival) }
  if @is_sailing and @tonight.evening.grills.any(grill => grill.lit_at == @tonight.tick) {
    sound.grill_lit(@tonight.lit_grills().size)
  }

  if @tonight.is_over() { @phase = :over }

  // The player has just landed, or the market has closed with their boat still out.
  if was_sailing and not @is_sailing { this_week.save_result() }
}

fn welcome(arrival: Arrival) {
  takings = @tonight.market.takings(arrival.crew)
  if arrival.crew == player {
    if this_week.current is none {
      records.note(Landing { evening: @tonight.evening.number, tick: arrival.tick, takings })
    }

    sound.player_landed()
    @phase = :hurrying
  } else if @is_sailing {
    toasts.show("{arrival.crew.title} is in, and sells for {takings.with_commas()} shillings.")
    sound.rival_landed()
  }
}

task keep_time {
  run while @phase is :sailing | :hurrying

  var last_frame = await Window.next_frame()
  var ticks_due = 0.0
  loop {
    now = await Window.next_frame()

    pace = if @phase == :hurrying { 8.0 } else { 1.0 }

    // A hidden tab gets no frames, so a long gap counts as a short one.
    ticks_due += min(now - last_frame, 250.0) * pace * F64(clock.ticks_per_minute) / 1000.0
    last_frame = now

    // Rounding to the nearest tick keeps a jittery 60 Hz screen at one tick to a frame.
    while ticks_due >= 0.5 and @phase is :sailing | :hurrying {
      advance()
      ticks_due -= 1.0
    }
  }
}

// A key that's let go in another window is never reported.
task pause_when_away {
  loop {
    await Window.wait_for(["blur"])
    pause()
  }
}
