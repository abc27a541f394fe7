// A season's storms. Like the ice, they're settled from the start, whatever the player does.
import random
import ./calendar { hours_per_day, season_hours, ticks_per_hour }

pub const hours_per_storm = 12
pub const hours_of_forecast = 24

// The kilograms that settle on a ladder as each hour of snowfall ends.
pub const snow_per_hour = 15

// No storm starts before this.
pub const earliest_hour = 30

const storms_of_each_kind = 3
const hours_between_storms = 6

// What the player chooses before a season.
pub type Climate = fair | wild

pub type Kind = snowfall | gale

pub type Hour = Int where 0 <= it < season_hours

// It lasts from the start of `hour`.
pub data Storm { kind: Kind, key hour: Hour }

pub fn Storm.starts(self) -> Int { @hour * ticks_per_hour }
pub fn Storm.ends(self) -> Int { (@hour + hours_per_storm) * ticks_per_hour }

pub data Weather { storms: List<Storm> = [] }

pub fn Weather.of(climate: Climate, seed: Int) -> Weather {
  spec is_wild = climate == :wild
  claim every kind: Kind {
    result.storms.count(storm => storm.kind == kind) == if is_wild { 3 } else { 0 }
  }

  // Each lies between hours 30 and 240, and leaves six clear hours before the next.
  claim every storm in result.storms { 30 <= storm.hour and storm.hour + 12 <= 240 }
  claim every i in 1..result.storms.size {
    result.storms[i - 1].hour + 12 + 6 <= result.storms[i].hour
  }

  if climate == :fair { return Weather {} }

  // The ice is drawn from the same seed, so the storms have a stream of their own.
  var rng = random.stream(seed, 1)
  var kinds = Kind.all.flat_map(kind => List.filled(storms_of_each_kind, kind))
  rng.shuffle(edit kinds)

  // The storms are packed as tightly as they may be, and then put off by more and more.
  period = hours_per_storm + hours_between_storms
  leeway = season_hours - earliest_hour - (kinds.size * period - hours_between_storms)
  delays = kinds.map(_ => rng.below(leeway + 1)).sorted()
  Weather {
    storms: List.filled_by(kinds.size, i => Storm {
      kind: kinds[i],
      hour: earliest_hour + i * period + delays[i],
    }),
  }
}

pub fn Weather.has(self, kind: Kind, tick: Int) -> Bool {
  claim result == any storm in @storms {
    storm.kind == kind and storm.hour * ticks_per_hour <= tick < (storm.hour + 12) * ticks_per_hour
  }

  @storms.any(storm => storm.kind == kind and storm.starts() <= tick < storm.ends())
}

pub fn Weather.without_gales(self) -> Weather {
  claim every storm in result.storms { storm.kind != :gale }
  claim every tick: Int { result.snow_by(tick) == @snow_by(tick) }

  Weather { storms: @storms.filter(storm => storm.kind != :gale) }
}

// The storms that are under way, or that start within a day.
pub fn Weather.forecast(self, tick: Int) -> List<Storm> {
  @storms.filter(
    storm => storm.starts() - hours_of_forecast * ticks_per_hour <= tick < storm.ends()
  )
}

// The storms that take up any part of a day, which is counted from 1.
pub fn Weather.on_day(self, day: Int) -> List<Storm> {
  @storms.filter(
    storm => storm.hour < day * hours_per_day
      and (day - 1) * hours_per_day < storm.hour + hours_per_storm
  )
}

// The kilograms that a ladder would have by `tick`, had it lain unswept all season.
pub spec fn Weather.snow_by(self, tick: Int) -> Int {
  opaque

  15 * range_list(0, tick / ticks_per_hour).count(hour => @is_snowy(hour))
}

spec fn Weather.is_snowy(self, hour: Int) -> Bool {
  any storm in @storms {
    storm.kind == :snowfall and storm.hour <= hour < storm.hour + 12
  }
}

// The kilograms that settle on a ladder after the tick `now`, up to and including `tick`.
pub fn Weather.snow_between(self, now: Int, tick: Int) -> Int {
  claim result >= 0
  claim if 0 <= now <= tick { result == @snow_by(tick) - @snow_by(now) }
  claim if 0 <= now and tick == now + 1 {
    result == if tick % ticks_per_hour == 0 and @has(:snowfall, now) { 15 } else { 0 }
  }

  var kilograms = 0
  for hour in now / ticks_per_hour..tick / ticks_per_hour {
    // Counting from the season's start is what lets one stretch of time be added to the next.
    invariant if 0 <= now <= tick { kilograms == @snow_by(hour * ticks_per_hour) - @snow_by(now) }

    if @has(:snowfall, hour * ticks_per_hour) { kilograms += snow_per_hour }
  }

  kilograms
}
