// Turns what the player is holding into a Helm for each tick.
import ./bay
import ./boat { Boat, Helm }
import ./clock { minutes_per_tick }
import ./fingers { Fingers }
import ./geometry { Vector, bearing, toward, turn }
import ./sail
import ./wind { Wind }

pub type Control = to_port | to_starboard | haul | ease

// Each control has two keys.
pub table Key | control: Control {
  left        | :to_port
  a           | :to_port
  right       | :to_starboard
  d           | :to_starboard
  up          | :haul
  w           | :haul
  down        | :ease
  s           | :ease
}

// The orders for the next tick, and the keys and fingers that are down.
pub type Tiller {
  pub readonly helm: Helm,
  held: Set<Key> = Set(),
  pub fingers: Fingers = Fingers(),
}

pub fn Tiller.new(helm: Helm) -> Tiller { Tiller { helm } }

pub fn Tiller.hold(edit self, key: Key) { @held.add(key) }
pub fn Tiller.release(edit self, key: Key) { @held.swap_remove(key) }
pub fn Tiller.release_all(edit self) { self = Tiller(copy @helm) }
pub fn Tiller.set_sheet(edit self, share: F64) { @helm.sheet = sail.sheet(share) }

pub fn Tiller.steer_for(edit self, dhow: Boat, place: Vector) {
  @helm.course = dhow.place.bearing_to(place)
}

// A wear begins with the order, a tick before the boat's rig shows it.
fn Tiller.is_wearing(self, dhow: Boat) -> Bool { @helm.wears or dhow.rig != :set }

// The boat should come out of a wear with its sail drawing. So a course that suits the sail's
// present side is swapped for its mirror image across the wind.
pub fn Tiller.order_wear(edit self, dhow: Boat, wind: Wind) {
  if @is_wearing(dhow) { return }

  @helm.wears = true
  angle = turn(@helm.course, wind.from)
  if angle * dhow.side.sign() < 0.0 { @helm.course = bearing(wind.from + angle) }
}

pub fn Tiller.order_rowing(edit self) { @helm.rows = true }

pub fn Tiller.next_helm(edit self, dhow: Boat) -> Helm {
  steering = @push(:to_starboard) - @push(:to_port)

  // The crew has the boat during a wear, and the keys then choose the course that follows it.
  if steering != 0.0 {
    @helm.course =
      bearing((if @is_wearing(dhow) { @helm.course } else { dhow.heading }) + 1.5 * steering)
  }

  @set_sheet(@helm.sheet + (@push(:ease) - @push(:haul)) * boat.sheet_rate * minutes_per_tick)
  replace(edit @helm, Helm { ..@helm, wears: false, rows: false })
}

fn Tiller.push(self, control: Control) -> F64 {
  if Key.all.any(key => key.control == control and @held.has(key)) { 1.0 } else { 0.0 }
}

// A wear lacks room if the boat would touch the bottom, or be stopped by the edge of the bay.
pub data Rehearsal { path: List<Vector>, lacks_room: Bool = false }

// Where the boat would go if it wore round now, and the wind stayed as the pennant shows it. The
// tide goes on falling meanwhile, but the wind to come is for the player to guess.
pub fn Tiller.rehearse_wear(
  self,
  dhow: Boat,
  wind: Wind,
  high_water: F64,
  minute: F64,
) -> Rehearsal {
  var tiller = Tiller(@helm), ghost = dhow, rehearsal = Rehearsal { path: [dhow.place] }
  tiller.order_wear(ghost, wind)
  for tick in 0..20 * clock.ticks_per_minute {
    tide = bay.tide(high_water, minute + clock.minutes(tick))
    ghost = ghost.after_tick(tiller.next_helm(ghost), wind, tide)
    rehearsal.path.push(ghost.place)
    is_at_edge = not bay.is_inside(ghost.place + toward(ghost.heading))
    if ghost.is_aground or is_at_edge { rehearsal.lacks_room = true }
    if ghost.rig == :set and turn(ghost.heading, tiller.helm.course).abs() < 1.0 { break }
  }

  rehearsal
}
