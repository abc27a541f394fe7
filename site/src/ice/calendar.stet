// The game's clock counts ticks from the start of the season.

pub const ticks_per_hour = 40
pub const hours_per_day = 24
pub const season_days = 10
pub const season_hours = season_days * hours_per_day
pub const last_tick = season_hours * ticks_per_hour

// The day that a tick is in, counted from 1. The season's last tick closes its last day.
pub fn day_of(tick: Int) -> Int {
  min(tick / (ticks_per_hour * hours_per_day) + 1, season_days)
}

expect day_of(0) == 1 and day_of(959) == 1 and day_of(960) == 2 and day_of(last_tick) == 10
