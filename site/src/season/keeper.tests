// The keeper in a gale.
import ../ice/calendar { ticks_per_hour }
import ../ice/ice_fixtures { one_storm, slab }
import ../ice/glacier { Glacier }
import ../ice/weather { Storm, Weather }
import ../ladders/ladder_fixtures { tally }
import ../words
import ./order { Job }
import ./season { Season }
import ./season_fixtures { run_to }

const lower = Gap { first: 0, second: 1 }
const upper = Gap { first: 1, second: 2 }

// The gale lasts from hour 30 to hour 42.
const snow_then_gale = Weather {
  storms: [Storm { kind: :snowfall, hour: 12 }, Storm { kind: :gale, hour: 30 }],
}

// Two crevasses of 2 meters, each with a ladder. The lower one may widen.
fn two_ladders(weather: Weather, widening: F64 = 0.0) -> Season {
  glacier = Glacier([slab(42.0, 53.0, speed: widening), slab(32.0, 40.0), slab(5.0, 30.0)])
  var season = Season(glacier, weather: weather)
  for gap in [lower, upper] { season.give(Order { gap, job: :lay }) }
  season
}

test "a sweep goes ahead in a gale, even under a porter, and a salvage waits for its end" {
  var season = two_ladders(snow_then_gale)
  run_to(edit season, 30)
  season.give(Order { gap: upper, job: :salvage })
  season.give(Order { gap: lower, job: :sweep })
  var before = copy season.icefall.bridges[lower]
  while season.keeper.orders.size == 2 {
    before = copy season.icefall.bridges[lower]
    expect season.advance().is_empty()
  }

  expect season.icefall.tick < 1300 and before.is_occupied() and before.slack > 0
  expect before.snow == 180 and season.icefall.bridges[lower] == before.swept()

  expect run_to(edit season, 42, ticks: -1).is_empty() and season.icefall.bridges.has(upper)
  expect words.activity(season.keeper.activity) == "The keeper waits out the gale"
  expect run_to(edit season, 45).is_empty() and season.icefall.bridges.keys() == [lower]
}

test "outside a gale, a sweep waits its turn" {
  var season = two_ladders(snow_then_gale)
  run_to(edit season, 25)
  season.give(Order { gap: lower, job: :reseat })
  season.give(Order { gap: upper, job: :sweep })
  while season.keeper.orders.size == 2 { season.advance() }
  expect [lower, upper].map(gap => season.icefall.bridges[gap].snow) == [0, 180]
}

// Has the keeper 10 ticks into a job on the upper ladder as the gale starts.
fn caught_halfway(job: Job) -> Season {
  var season = two_ladders(snow_then_gale)
  run_to(edit season, 27, ticks: 20)
  var trial = copy season
  trial.give(Order { gap: upper, job })
  while trial.keeper.ticks_worked() < 10 { trial.advance() }
  run_to(edit season, 30, ticks: -1 - (trial.icefall.tick - season.icefall.tick))
  season.give(Order { gap: upper, job })
  run_to(edit season, 30, ticks: -1)
  expect season.keeper.ticks_worked() == 10
  season
}

// The first tick's work that the keeper does after the gale.
fn work_resumes_at(edit season: Season) -> Int {
  expect run_to(edit season, 42, ticks: -1).is_empty()
  while season.keeper.ticks_worked() == 0 { season.advance() }
  season.keeper.ticks_worked()
}

test "a job that's half done waits out the gale, and then goes on from where it stopped" {
  var season = caught_halfway(each(Job.reseat, :lash, :salvage))
  if each(false, true) { season.give(Order { gap: lower, job: :sweep }) }
  expect work_resumes_at(edit season) == 11 and season.icefall.bridges[upper].snow == 180
}

test "the work on a job that's put off counts for no sweep, and no order that replaces it" {
  var season = caught_halfway(:reseat)
  season.give(Order { gap: lower, job: :sweep })
  run_to(edit season, 30)
  while season.keeper.ticks_worked() == 0 { season.advance() }
  expect season.keeper.ticks_worked() == 1
  season.give(Order { gap: upper, job: :salvage })
  expect work_resumes_at(edit season) == 1
}

test "an order to lay is taken in a gale, and the ladder is laid after it" {
  var season = Season(two_ladders(Weather {}).icefall.glacier, weather: one_storm(:gale, 30))
  run_to(edit season, 32, ticks: 20)
  expect season.refusal(Order { gap: lower, job: :lay }) is none
  season.give(Order { gap: lower, job: :lay })
  expect run_to(edit season, 42, ticks: -1).is_empty() and season.icefall.placed() == 0
  expect run_to(edit season, 45).is_empty() and season.icefall.placed() == 1
}

test "a ladder that comes loose 6 hours before a gale is lost 10 hours into it, with its order" {
  // The lower ladder's head has a meter of ice under it, which is gone at hour 24.
  var season = two_ladders(one_storm(:gale, 30), widening: 0.04286)
  run_to(edit season, 31)
  expect season.icefall.bridges[lower].loose_since == 24 * ticks_per_hour
  season.give(Order { gap: lower, job: :salvage })
  expect run_to(edit season, 40, ticks: -1).is_empty()
  expect season.advance().map(words.mishap)
    == ["The glacier has taken 1 ladder.", "The keeper dropped an order. That ladder has gone."]
  expect tally(season.icefall) == (1, 1, 4, 1) and season.keeper.orders.is_empty()
}
