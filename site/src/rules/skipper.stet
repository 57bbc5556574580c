// The rival skippers. Each sees an Outlook and answers with a Helm, just as the player does.
import ./boat { Helm }
import ./clock
import ./crew { Crew }
import ./geometry { Bearing, turn }
import ./oars
import ./route { Outlook, Waypoint }
import ./sail

// Skippers differ only in how often they think again, and in how well they trim.
table ticks_between_looks(crew: Crew) -> Int {
  :nyota  => 61
  :bahati => 73
  else    => 89
}

table trim_error(crew: Crew) -> F64 {
  :nyota  => 0.24
  :bahati => 0.32
  else    => 0.4
}

pub fn is_looking(crew: Crew, tick: Int) -> Bool { tick % ticks_between_looks(crew) == 0 }

pub fn choose_helm(crew: Crew, outlook: Outlook) -> Helm {
  own = outlook.boat
  ahead = route.plan(outlook)
  aim = aiming_point(ahead, own.side) else return Helm { course: own.heading, sheet: own.sheet }
  off_wind = turn(aim.heading, outlook.signs.pennant.wind.from).abs()
  error = trim_error(crew) * (outlook.minute / 3.0 + F64(Int(crew))).sin()
  wears = ahead[0].side != own.side
  Helm {
    course: aim.heading,
    sheet: sail.sheet(sail.best_sheet(off_wind) + error),
    wears,
    rows: not wears and is_worth_rowing(outlook, aim.heading, ahead[ahead.size - 1].minute),
  }
}

// A skipper saves the spells for when the sail would give less than this.
const crawling_knots = 3.0

// Near home there's nothing left to save a spell for, so any gain will do. None is spent on a boat
// that's aground or has far to turn, which might take it through the wind.
fn is_worth_rowing(outlook: Outlook, course: Bearing, home_at: F64) -> Bool {
  (own, wind) = (outlook.boat, outlook.signs.pennant.wind)
  if own.is_aground or turn(own.heading, course).abs() > 30.0 { return false }

  angle = turn(course, wind.from)
  under_sail = own.laden_top_knots(angle.abs(), wind.knots) * sail.side_pull(own.side, angle)
  is_near_home =
    home_at - outlook.minute <= clock.minutes(own.oars.spells_left() * oars.spell_ticks)
  under_sail < (if is_near_home { oars.knots } else { crawling_knots })
}

// After wearing round, the boat is to come up to the leg that follows. Otherwise two legs that are
// nearly in line are sailed as one.
fn aiming_point(ahead: [Waypoint], side: sail.Side) -> Waypoint? {
  first = try ahead.first()
  second = ahead.get(1) else return first
  if first.side != side { return second }

  bend = turn(first.heading, second.heading)
  if second.side != side or bend.abs() > 30.0 { return first }

  Waypoint { ..first, heading: geometry.bearing(first.heading + bend / 2.0) }
}
