// The one dhow that everybody sails. Other files can only move it by `after_tick`.
//
// The claims spell out their figures, such as 5 * 60 ticks for a spell and 1.2 knots aground, in
// place of the named constants. That's on purpose, so that a slip in a constant fails a proof.
import ./bay
import ./clock { minutes_per_tick }
import ./geometry { Bearing, Vector, bearing, toward, turn }
import ./oars { Oars, Refusal }
import ./sail { Sheet, Side }
import ./weight { Baskets }
import ./wind { Wind }

// A knot is a nautical mile in an hour.
pub const units_per_mile = 141.0
pub const units_per_knot_minute = units_per_mile / 60.0

// A boat whose keel is in the sand can still scrape along at this speed.
pub const dragging_knots = 1.2

// The crew needs this long to walk the yard round the front of the mast.
pub const swing_ticks = 180

// The crew can haul or ease this much of the sheet in a minute.
pub const sheet_rate = 0.6

pub type Knots = F64 where 0.0 <= it <= 20.0

// A dhow changes its sail's side by wearing round: it bears away until the wind is astern, and
// runs like that while the yard is swung over.
pub type Rig = set | bearing_away | swinging(ticks_done: Int)

// All that a skipper can ask of a boat.
pub data Helm { course: Bearing, sheet: Sheet, wears: Bool = false, rows: Bool = false }

pub type Boat {
  pub readonly place: Vector,
  pub readonly heading: Bearing,
  pub readonly knots: Knots,
  pub readonly sheet: Sheet,
  pub readonly side: Side,
  pub readonly baskets: Baskets,
  pub readonly rig: Rig = :set,
  pub readonly is_aground: Bool = false,
  pub readonly oars: Oars = Oars(),
}

// A boat that's just getting under way, with its sail set for the wind.
pub fn Boat.new(
  place: Vector,
  heading: Bearing,
  wind: Wind,
  baskets: Baskets = weight.usual,
) -> Boat {
  angle = turn(heading, wind.from)
  side: Side = if angle > 0.0 { :port } else { :starboard }
  Boat { place, heading, knots: 2.0, sheet: sail.best_sheet(angle.abs()), side, baskets }
}

pub fn Boat.draft(self) -> F64 { weight.draft(@baskets) }

// The speed that it settles at with its own load, if its sail is well trimmed and on the right
// side.
pub fn Boat.laden_top_knots(self, off_wind: F64, wind_knots: F64) -> F64 {
  sail.usual_top_knots(off_wind, wind_knots) * weight.pace(@baskets)
}

pub fn Boat.wind_angle(self, wind: Wind) -> F64 { turn(@heading, wind.from) }
pub fn Boat.off_wind(self, wind: Wind) -> F64 { @wind_angle(wind).abs() }

// The speed that the sail alone would settle it at, as that's trimmed now.
fn Boat.knots_as_trimmed(self, wind: Wind) -> F64 {
  angle = @wind_angle(wind)
  pull = sail.trim_pull(@sheet, angle.abs()) * sail.side_pull(@side, angle)
  @laden_top_knots(angle.abs(), wind.knots) * pull
}

// Why an order to row would start nothing just now, or none if it would start a spell.
pub fn Boat.refusal_to_row(self, wind: Wind, tide: F64) -> Refusal? {
  // A crew with a spell to spare always rows if that would gain more speed than the sail.
  spec with_oars = @step_at(@next_knots_under_oars(wind), tide).knots
  spec would_help =
    with_oars > @knots and with_oars > @step_at(@next_knots_under_sail(wind), tide).knots
  spec has_spell_ready = @oars.ticks_rowed == 0 or @oars.ticks_rowed == 5 * 60
  claim (result is none) == (has_spell_ready and would_help)

  if @oars.are_out() { return :under_way }
  if @oars.spells_left() == 0 { return :none_left }

  rowed = @step_at(@next_knots_under_oars(wind), tide).knots
  if rowed > @knots and rowed > @step_at(@next_knots_under_sail(wind), tide).knots { return none }

  if @knots >= oars.knots { return :already_faster }
  if @is_aground { return :aground }
  if @off_wind(wind) <= sail.no_go { return :in_irons }
  if @rig is :swinging(_) { return :swinging }

  // Here the oars would always move a boat that's free to move, so a stroke that gives no speed at
  // all has been stopped by dry ground or the edge of the bay.
  is_blocked = rowed == 0.0
  if is_blocked { :blocked } else { :sail_is_faster }
}

// The boat as it is one tick later.
pub fn Boat.after_tick(self, helm: Helm, wind: Wind, tide: F64) -> Boat {
  // No boat gains speed pointing straight upwind, or anywhere near it, even under oars.
  claim if @heading == wind.from { result.knots <= @knots }
  claim if @off_wind(wind) <= sail.no_go { result.knots <= @knots }

  // That figure is the ground that it covers. Unless it has stopped, it goes that far along its
  // heading. Nothing else moves a boat, and it never leaves the bay.
  spec run = toward(@heading) * (result.knots * (units_per_mile / 60.0) * minutes_per_tick)
  claim identical(result.place, @place + run)
    or (result.knots == 0.0 and identical(result.place, @place))
  claim if bay.is_inside(@place) { bay.is_inside(result.place) }

  // This one goes by the distance itself, so it needs sines, which the prover can't follow.
  tested claim if bay.is_inside(@place) {
    (@place.distance_to(result.place) / units_per_mile * 3600.0).is_near(result.knots, 1e-6)
  }

  // A boat that's touching the bottom can only scrape along.
  claim if @is_aground { result.knots <= 1.2 }

  // The sail only changes side after a swing of three minutes, which counts up a tick at a time
  // from 0, and during which the boat gains no speed.
  claim if result.side != @side { @rig is :swinging(done) and done + 1 >= 3 * 60 }
  claim if result.rig is :swinging(done) {
    done == 0 or (@rig is :swinging(before) and done == before + 1)
  }

  claim if @rig is :swinging(_) { result.knots <= @knots }

  // A swing only begins with the wind astern. A wear can't be called off, and until the sail has
  // changed side, the boat is turned toward a dead run, whatever the helm asks for.
  claim if result.rig is :swinging(_) and @rig is not :swinging(_) { @off_wind(wind) >= 165.0 }
  claim if @rig == :set { (result.rig != :set) == helm.wears }
  claim if @rig != :set { (result.rig == :set) == (result.side != @side) }
  claim if @rig != :set { result.heading == @turned_toward(wind.downwind()) }

  claim result.baskets == @baskets

  // Each tick of rowing is counted. On any other, the boat is moved by its sail alone.
  spec pulls = result.oars.ticks_rowed - @oars.ticks_rowed
  spec under_sail = @step_at(@next_knots_under_sail(wind), tide)
  spec taken = Step { place: result.place, knots: result.knots, is_aground: result.is_aground }
  claim pulls == 1 or (pulls == 0 and identical(taken, under_sail))

  // A spell can't be called off, and begins just when it's ordered and the mate doesn't refuse.
  claim (pulls == 1) == (@oars.are_out() or (helm.rows and @refusal_to_row(wind, tide) is none))

  // No spell is spent unless its first stroke gains speed, and more than the sail would have.
  claim if pulls == 1 and not @oars.are_out() {
    result.knots > @knots and result.knots > under_sail.knots
  }

  (rig, side) = @next_rig(helm, wind)
  is_rowed = @oars.are_out() or (helm.rows and @refusal_to_row(wind, tide) is none)
  free_knots = if is_rowed { @next_knots_under_oars(wind) } else { @next_knots_under_sail(wind) }
  step = @step_at(free_knots, tide)
  Boat {
    place: step.place,
    heading: @turned_toward(if @rig == :set { helm.course } else { wind.downwind() }),
    knots: step.knots,
    sheet: @next_sheet(helm),
    side,
    baskets: @baskets,
    rig,
    is_aground: step.is_aground,
    oars: if is_rowed { @oars.pulled() } else { @oars },
  }
}

fn Boat.next_rig(self, helm: Helm, wind: Wind) -> (Rig, Side) {
  match @rig {
    :set if helm.wears => (:bearing_away, @side)
    :bearing_away if @off_wind(wind) >= 165.0 => (:swinging(0), @side)
    :swinging(done) if done >= swing_ticks - 1 => (:set, @side.other())
    :swinging(done) => (:swinging(done + 1), @side)
    else => (@rig, @side)
  }
}

// The rudder bites better with speed, but even a boat that has stopped can be turned. That has
// nothing to do with rowing, and uses no spell.
fn Boat.turned_toward(self, course: Bearing) -> Bearing {
  most = (32.0 + 6.0 * min(@knots, 5.0)) * minutes_per_tick
  bearing(@heading + turn(@heading, course).clamp(-most, most))
}

fn Boat.next_sheet(self, helm: Helm) -> Sheet {
  most = sheet_rate * minutes_per_tick
  sail.sheet(@sheet + (helm.sheet - @sheet).clamp(-most, most))
}

// No boat may gain speed in the red wedge, or while its yard is being swung. There this gives the
// next tick's speed as it coasts, and anywhere else none.
fn Boat.coasting_knots(self, wind: Wind) -> Knots? {
  if @off_wind(wind) <= sail.no_go { return slowed(@knots, 1.7) }
  if @rig is :swinging(_) { return slowed(@knots, 0.25) }

  none
}

// The next tick's speed under sail alone, if the ground doesn't hold it back.
fn Boat.next_knots_under_sail(self, wind: Wind) -> Knots {
  claim if @off_wind(wind) <= sail.no_go or @rig is :swinging(_) { result <= @knots }

  @coasting_knots(wind) else @settling_at(@knots_as_trimmed(wind))
}

// The same, while it's being rowed. If it would otherwise coast, the oars only keep the way that it
// has, up to their own speed.
fn Boat.next_knots_under_oars(self, wind: Wind) -> Knots {
  claim if @off_wind(wind) <= sail.no_go or @rig is :swinging(_) { result <= @knots }

  if @coasting_knots(wind) is some(coasting) { return max(coasting, min(@knots, oars.knots)) }

  @settling_at(max(@knots_as_trimmed(wind), oars.knots))
}

fn Boat.settling_at(self, settled: F64) -> Knots {
  // A laden hull carries its way, so it's slower to lose speed than to gather it.
  rate = if settled > @knots { 0.7 } else { 0.35 }
  Knots.of(geometry.blend(@knots, settled, rate * minutes_per_tick)) else @knots
}

fn slowed(knots: Knots, loss_per_minute: F64) -> Knots {
  Knots.of(knots - loss_per_minute * minutes_per_tick) else 0.0
}

// Where one tick takes a boat, the speed at which it gets there, and whether it's then touching.
data Step { place: Vector, knots: Knots, is_aground: Bool }

// `free_knots` is the speed that it would have in deep, open water.
fn Boat.step_at(self, free_knots: Knots, tide: F64) -> Step {
  claim result.knots <= free_knots

  is_held_back = @is_aground and free_knots > dragging_knots
  knots: Knots = if is_held_back { dragging_knots } else { free_knots }
  ahead = @place + toward(@heading) * (knots * units_per_knot_minute * minutes_per_tick)
  if not bay.is_inside(ahead) {
    return Step { place: @place, knots: 0.0, is_aground: tide - bay.bed_height(@place) < @draft() }
  }

  bed = bay.bed_height(ahead)
  if tide - bed >= @draft() { return Step { place: ahead, knots, is_aground: false } }

  // Dry ground stops a boat, though one that the tide has left there can be dragged downhill.
  if bed >= tide and bed > bay.bed_height(@place) {
    return Step { place: @place, knots: 0.0, is_aground: true }
  }

  Step { place: ahead, knots, is_aground: true }
}
