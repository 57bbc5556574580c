// The evening's time is counted in minutes since the boats set off. A minute passes in each second
// of play.

pub const ticks_per_minute = 60
pub const minutes_per_tick = 1.0 / F64(ticks_per_minute)

// The boats set off at half past five, and the market stops buying at nine.
const start_of_evening = 17 * 60 + 30
pub const closing_minute = 210
pub const closing_tick = closing_minute * ticks_per_minute

pub fn minutes(ticks: Int) -> F64 { F64(ticks) / F64(ticks_per_minute) }

pub fn time_of_day(tick: Int) -> Text {
  minute = start_of_evening + tick / ticks_per_minute
  "{minute / 60}:{(minute % 60).zero_pad(2)}"
}

expect time_of_day(59) == "17:30"
expect time_of_day(35 * 60) == "18:05"
expect time_of_day(closing_tick) == "21:00"
