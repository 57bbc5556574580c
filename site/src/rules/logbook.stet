// What a boat did on its way home, for the closing chart.
import ./boat { Boat }
import ./geometry { Vector }

pub const ticks_between_fixes = 15

pub data Fix { tick: Int, place: Vector }

pub type Logbook {
  pub readonly track: List<Fix>,
  pub readonly wears: List<Fix> = [],
  pub readonly groundings: List<Fix> = [],
  pub readonly miles: F64 = 0.0,
  pub readonly ticks_aground: Int = 0,
}

pub fn Logbook.new(start: Vector) -> Logbook { Logbook { track: [Fix { tick: 0, place: start }] } }

pub fn Logbook.record(edit self, tick: Int, before: Boat, after: Boat) {
  fix = Fix { tick, place: after.place }
  @miles += before.place.distance_to(after.place) / boat.units_per_mile
  if after.side != before.side { @wears.push(fix) }
  if after.is_aground { @ticks_aground += 1 }
  if after.is_aground and not before.is_aground { @groundings.push(fix) }

  // The track always ends where the boat is, but keeps only a few of the places on the way.
  if @track.last() is some(last) and last.tick % ticks_between_fixes != 0 { _ = @track.pop() }
  @track.push(fix)
}
