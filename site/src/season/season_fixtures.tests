// Short seasons on plain slabs, and the steps that run any season on. Whole seasons on generated
// glaciers are in players.tests.
import ../ice/calendar { ticks_per_hour }
import ../ice/glacier { Glacier }
import ../ice/ice_fixtures { slab }
import ../ice/weather { Weather }
import ../ladders/ladder_fixtures { tally }
import ../ladders/site { Gap }
import ./order { Job, Order }
import ./season { Mishap, Season }

// Returns what went wrong meanwhile.
pub fn run_for(edit season: Season, hours: Int = 0, ticks: Int = 0) -> ignorable List<Mishap> {
  var mishaps = List<Mishap>()
  for _ in 0..hours * ticks_per_hour + ticks { mishaps += season.advance() }
  mishaps
}

// Stops so many ticks after the hour, or before it if they're negative.
pub fn run_to(edit season: Season, hour: Int, ticks: Int = 0) -> ignorable List<Mishap> {
  run_for(edit season, hours: hour, ticks: ticks - season.icefall.tick)
}

// The gap between a slab and the next.
pub fn gap_after(slab_number: Int) -> Gap { Gap { first: slab_number, second: slab_number + 1 } }
pub fn order_to(job: Job, slab_number: Int) -> Order { Order { gap: gap_after(slab_number), job } }

// Six slabs, one above the other, with five crevasses of this width between them.
pub fn staircase(width: F64) -> Season {
  Season(Glacier(List.filled_by(6, i => slab(43.0 - 8.0 * F64(i) + width, 51.0 - 8.0 * F64(i)))))
}

// The gaps of `in_rubble`. The ladder of `on_the_route` is at the first.
pub const pair = Gap { first: 0, second: 1 }
pub const single = Gap { first: 2, second: 3 }
pub const upper = Gap { first: 4, second: 5 }

// A lashed pair and a single ladder sink into the rubble at hour 30, and will be lost at hour 46.
// The keeper carries three ladders, and one is stored.
pub fn in_rubble(hour: Int, weather: Weather = Weather {}) -> Season {
  // The head of each is at y = 41, with 9 meters to go.
  speed = 9.001 / 30.0
  glacier = Glacier([
    slab(46.5, 52.0, x: 15.0, speed: speed),
    slab(37.0, 42.5, x: 15.0, speed: speed),
    slab(44.0, 49.0, speed: speed),
    slab(37.0, 42.0, speed: speed),
    slab(22.0, 30.0),
    slab(12.0, 20.0),
  ])
  var season = Season(glacier, weather: weather)
  for gap in [pair, single, upper] { season.give(Order { gap, job: :lay }) }
  run_to(edit season, 15)
  season.give(Order { gap: upper, job: :salvage })
  run_to(edit season, hour)
  expect tally(season.icefall) == (3, 3, 1, 0)
  expect season.icefall.bridges.map((_, bridge) => bridge.falls_at()) == [46 * 40, 46 * 40]
  season
}

// The only way up is by a ladder whose foot is on the moraine, at y = 51. Its blocks may slide.
pub fn on_the_route(speed: F64 = 0.0, weather: Weather = Weather {}) -> Season {
  glacier = Glacier([slab(50.0, 56.0, speed: speed), slab(5.0, 48.0, speed: speed)])
  var season = Season(glacier, weather: weather)
  season.give(Order { gap: pair, job: :lay })
  while season.icefall.bridges.is_empty() { season.advance() }
  season
}
