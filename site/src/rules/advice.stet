// What the mate calls out to the player: the most pressing thing that's wrong, if anything is.
import ./bay
import ./boat { Boat }
import ./clock
import ./geometry { toward }
import ./oars { Refusal }
import ./sail
import ./wind { Wind }

pub table Advice | is_urgent: Bool | words: Str {
  bearing_away   | false           | "Bearing away, to bring the wind astern…"
  swinging       | false           | "Walking the yard round the mast…"
  aground        | true            | "We're aground! Steer for darker water."
  leaving        | true            | "That's the edge of the bay. Turn back for the market!"
  in_irons       | true            | "Too near the wind! Steer out of the red wedge."
  surf_ahead     | true            | "Surf ahead! Keep outside the white line."
  backed         | true            | "The sail is against the mast. Wear round, if there's room."
  too_tight      | false           | "The sail is too tight. Ease it out ↓"
  too_loose      | false           | "The sail is spilling wind. Haul it in ↑"
  drawing        | false           | "She's drawing well. Watch the smoke."
}

pub fn for_boat(dhow: Boat, wind: Wind, tide: F64) -> Advice {
  if dhow.rig == :bearing_away { return :bearing_away }
  if dhow.rig != :set { return :swinging }
  if dhow.is_aground { return :aground }

  if not bay.is_inside(dhow.place + toward(dhow.heading) * 10.0) { return :leaving }
  if dhow.off_wind(wind) <= sail.no_go + 3.0 { return :in_irons }
  if is_surf_ahead(dhow, tide) { return :surf_ahead }
  if sail.side_pull(dhow.side, dhow.wind_angle(wind)) < 0.9 { return :backed }

  slack = dhow.sheet - sail.best_sheet(dhow.off_wind(wind))
  if slack.abs() <= 1.5 * sail.sheet_tolerance { return :drawing }

  if slack > 0.0 { :too_loose } else { :too_tight }
}

// Why the crew didn't row. The mate says this for a while, in place of the usual advice.
pub type Reply { pub readonly why: Refusal, in_place_of: Advice, said_at: Int }

pub fn Reply.new(why: Refusal, in_place_of: Advice, tick: Int) -> Reply {
  Reply { why, in_place_of, said_at: tick }
}

// A new danger can't wait for it.
pub fn Reply.still_stands(self, latest: Advice, tick: Int) -> Bool {
  tick < @said_at + 3 * clock.ticks_per_minute and (latest == @in_place_of or not latest.is_urgent)
}

// The beach beyond the landing is no danger, since the boat stops before it gets there.
fn is_surf_ahead(dhow: Boat, tide: F64) -> Bool {
  for distance in [12.0, 24.0, 36.0, 48.0] {
    place = dhow.place + toward(dhow.heading) * distance
    if place.distance_to(bay.landing) <= bay.landing_radius { return false }
    if tide - bay.bed_height(place) < dhow.draft() { return true }
  }

  false
}
