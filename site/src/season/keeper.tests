// The keeper's errands, first in calm weather and then in a gale.
import ../ice/calendar { ticks_per_hour }
import ../ice/glacier { Glacier }
import ../ice/ice_fixtures { one_crevasse, one_storm, slab }
import ../ice/weather { Storm, Weather }
import ../ladders/ladder_fixtures { tally }
import ../words
import ./order { Job }
import ./players { new_season }
import ./season { Mishap, Season }
import ./season_fixtures { gap_after, order_to, run_for, run_to, staircase }
import ./what_if { Objection, objection_to }

test "the keeper goes to the store for more ladders, and to make room for a salvaged one" {
  var season = staircase(2.0)
  for number in 0..4 { season.give(order_to(:lay, number)) }
  expect run_for(edit season, hours: 20).is_empty()
  expect tally(season.icefall) == (4, 2, 1, 0)

  for number in 0..2 { season.give(order_to(:salvage, number)) }
  expect run_for(edit season, hours: 20).is_empty()
  expect tally(season.icefall) == (2, 3, 2, 0)
}

test "wide gaps take two ladders each, until there aren't enough" {
  var season = staircase(4.0)
  for number in 0..4 { season.give(order_to(:lay, number)) }
  expect run_for(edit season, hours: 30) == [Mishap.gave_up(:none_in_hand)]
  expect tally(season.icefall) == (6, 1, 0, 0) and season.keeper.orders.is_empty()
}

test "an order that's given twice is done once, and one that's canceled isn't done" {
  var season = staircase(2.0)
  for number in [0, 0, 1] { season.give(order_to(:lay, number)) }
  season.cancel(gap_after(1))
  expect run_for(edit season, hours: 10).is_empty()
  expect season.icefall.bridges.keys() == [gap_after(0)]
}

test "the keeper waits for a porter to step off, and lifts the ladder before the next steps on" {
  var season = Season(one_crevasse(2.0))
  season.give(order_to(:lay, 0))
  while season.icefall.bridges.get(gap_after(0))?.is_occupied() != true { season.advance() }
  season.give(order_to(:salvage, 0))

  // The keeper gets there and is ready while the second porter is crossing.
  run_for(edit season, ticks: 79)
  expect season.keeper.activity == :waiting_for_porter and tally(season.icefall) == (1, 2, 4, 0)
  season.advance()
  expect tally(season.icefall) == (0, 3, 4, 0)
  expect season.caravan.walkers.count(walker => walker.ground == :block(1)) == 2
}

test "a ladder that comes loose is lost, unless a second is lashed to it in time" {
  var season = Season(one_crevasse(3.0, widening: 0.05))
  season.give(order_to(:lay, 0))
  expect run_for(edit season, hours: 14) == [Mishap.came_loose]

  var neglected = copy season
  neglected.give(order_to(:reseat, 0))
  expect run_for(edit neglected, hours: 16) == [Mishap.gave_up(:no_foothold), Mishap.lost(1)]

  season.give(order_to(:lash, 0))
  expect run_for(edit season, hours: 16).is_empty() and tally(season.icefall) == (2, 1, 4, 0)
}

test "orders are done in the order that they were given" {
  var season = staircase(2.0)
  for number in [1, 2, 0] { season.give(order_to(:lay, number)) }
  run_for(edit season, hours: 10)
  expect season.icefall.bridges.keys() == [gap_after(1), gap_after(2), gap_after(0)]
}

test "a job starts afresh if it's replaced, but not if another is ordered or canceled" {
  var season = staircase(2.0)
  season.give(order_to(:lay, 0))
  while season.keeper.ticks_worked() < 10 { season.advance() }
  season.give(order_to(:lay, 1))
  season.cancel(gap_after(1))
  expect season.keeper.ticks_worked() == 10
  season.give(order_to(:lay, 0))
  expect season.keeper.ticks_worked() == 0
}

test "a lashed pair stays a pair when it's reseated, and a full keeper makes room for both" {
  var season = staircase(2.0)
  for job in [Job.lay, :lash, :reseat] {
    season.give(order_to(job, 0))
    expect run_for(edit season, hours: 5).is_empty()
  }

  expect tally(season.icefall) == (2, 1, 4, 0)
  for (job, number) in [(Job.lay, 1), (Job.lay, 2), (Job.salvage, 1), (Job.salvage, 0)] {
    season.give(order_to(job, number))
    expect run_for(edit season, hours: 8).is_empty()
  }

  expect tally(season.icefall) == (1, 3, 3, 0)
}

test "the last ladder can be used" {
  var season = staircase(2.0)
  for number in 0..5 { season.give(order_to(:lay, number)) }
  run_for(edit season, hours: 20)
  for number in 0..2 { season.give(order_to(:lash, number)) }
  expect run_for(edit season, hours: 20).is_empty() and tally(season.icefall) == (7, 0, 0, 0)
}

test "an order for a ladder that nobody could cross is dropped, and its ladders are kept" {
  var season = new_season(84, :fair)
  for (first, second) in [(4, 10), (14, 19)] {
    wanted = Order { gap: Gap { first, second }, job: :lay }
    expect objection_to(wanted, season) is none
    season.give(wanted)
  }

  messages = run_for(edit season, hours: 12).map(words.mishap)
  expect season.icefall.bridges.keys() == [Gap { first: 4, second: 10 }]
  expect tally(season.icefall) == (1, 2, 4, 0) and season.keeper.orders.is_empty()
  expect messages == ["The keeper dropped an order. Nobody could cross a ladder there."]
}

test "the keeper doesn't set out to lay a ladder that's no use, and goes on to the next order" {
  var season = Season(Glacier([slab(40.0, 53.0), slab(22.0, 34.0), slab(5.0, 20.0)]))
  for number in 0..2 { season.give(order_to(:lay, number)) }
  expect season.advance() == [Mishap.gave_up(:bears_nobody)]
  expect run_for(edit season, hours: 8).is_empty()
    and season.icefall.bridges.keys() == [gap_after(1)]
}

test "a ladder is still lashed or reseated if nobody could then cross it" {
  // The crevasse opens from 3 meters to 6 in the fifth hour.
  var lurching = slab(31.0, 54.0)
  for edit pose in lurching.track[5..] { pose.center.y += 3.0 }
  var season = Season(Glacier([lurching, slab(5.0, 28.0)]))
  season.give(order_to(:lay, 0))
  expect run_for(edit season, hours: 6) == [Mishap.came_loose]
  for job in [Job.lash, :reseat] {
    season.give(order_to(job, 0))
    expect run_for(edit season, hours: 20).is_empty() and tally(season.icefall) == (2, 1, 4, 0)
    expect not season.icefall.would_hold(season.icefall.bridges[gap_after(0)], :light)
  }
}

// The ticks that the keeper spends at work, until there are no orders left.
fn ticks_at_work(edit season: Season) -> Int {
  var ticks = 0
  while not season.keeper.orders.is_empty() {
    expect season.advance().is_empty()
    if season.keeper.activity is :working(_) { ticks += 1 }
  }

  ticks
}

test "a sweep takes half as long as a reseat, and is only for a ladder with snow on it" {
  var season = Season(one_crevasse(3.0), weather: one_storm(:snowfall, 30))
  expect objection_to(order_to(:sweep, 0), season) == Objection.refused(:no_ladder_there)
  season.give(order_to(:lay, 0))
  run_for(edit season, hours: 30)
  expect objection_to(order_to(:sweep, 0), season) == Objection.refused(:no_snow)
  run_for(edit season, hours: 12)
  (job, ticks) = each((Job.sweep, 12), (Job.reseat, 24))
  expect objection_to(order_to(job, 0), season) is none
  season.give(order_to(job, 0))
  expect ticks_at_work(edit season) == ticks and season.icefall.bridges[gap_after(0)].snow == 0
}

test "a ladder that's loose, and too short to reseat, gathers snow and can be swept" {
  var season = Season(one_crevasse(3.0, widening: 0.05), weather: one_storm(:snowfall, 2))
  season.give(order_to(:lay, 0))
  expect run_for(edit season, hours: 14) == [Mishap.came_loose]
  before = copy season.icefall.bridges[gap_after(0)]
  expect before.snow == 180
    and objection_to(order_to(:reseat, 0), season) == Objection.refused(:no_foothold)
  season.give(order_to(:sweep, 0))
  expect run_for(edit season, hours: 2).is_empty()
    and season.icefall.bridges[gap_after(0)] == before.swept()
}

const lower = Gap { first: 0, second: 1 }
const upper = Gap { first: 1, second: 2 }

// The gale lasts from hour 30 to hour 42.
const snow_then_gale = Weather {
  storms: [Storm { kind: :snowfall, hour: 12 }, Storm { kind: :gale, hour: 30 }],
}

// Two crevasses of 2 meters, each with a ladder. The lower one may widen.
fn two_ladders(weather: Weather, widening: F64 = 0.0) -> Season {
  glacier = Glacier([slab(42.0, 53.0, speed: widening), slab(32.0, 40.0), slab(5.0, 30.0)])
  var season = Season(glacier, weather: weather)
  for gap in [lower, upper] { season.give(Order { gap, job: :lay }) }
  season
}

test "a sweep goes ahead in a gale, even under a porter, and a salvage waits for its end" {
  var season = two_ladders(snow_then_gale)
  run_to(edit season, 30)
  season.give(Order { gap: upper, job: :salvage })
  season.give(Order { gap: lower, job: :sweep })
  var before = copy season.icefall.bridges[lower]
  while season.keeper.orders.size == 2 {
    before = copy season.icefall.bridges[lower]
    expect season.advance().is_empty()
  }

  expect season.icefall.tick < 1300 and before.is_occupied() and before.slack > 0
  expect before.snow == 180 and season.icefall.bridges[lower] == before.swept()

  expect run_to(edit season, 42, ticks: -1).is_empty() and season.icefall.bridges.has(upper)
  expect words.activity(season.keeper.activity) == "The keeper waits out the gale"
  expect run_to(edit season, 45).is_empty() and season.icefall.bridges.keys() == [lower]
}

test "outside a gale, a sweep waits its turn" {
  var season = two_ladders(snow_then_gale)
  run_to(edit season, 25)
  season.give(Order { gap: lower, job: :reseat })
  season.give(Order { gap: upper, job: :sweep })
  while season.keeper.orders.size == 2 { season.advance() }
  expect [lower, upper].map(gap => season.icefall.bridges[gap].snow) == [0, 180]
}

// Has the keeper 10 ticks into a job on the upper ladder as the gale starts.
fn caught_halfway(job: Job) -> Season {
  var season = two_ladders(snow_then_gale)
  run_to(edit season, 27, ticks: 20)
  var trial = copy season
  trial.give(Order { gap: upper, job })
  while trial.keeper.ticks_worked() < 10 { trial.advance() }
  run_to(edit season, 30, ticks: -1 - (trial.icefall.tick - season.icefall.tick))
  season.give(Order { gap: upper, job })
  run_to(edit season, 30, ticks: -1)
  expect season.keeper.ticks_worked() == 10
  season
}

// The first tick's work that the keeper does after the gale.
fn work_resumes_at(edit season: Season) -> Int {
  expect run_to(edit season, 42, ticks: -1).is_empty()
  while season.keeper.ticks_worked() == 0 { season.advance() }
  season.keeper.ticks_worked()
}

test "a job that's half done waits out the gale, and then goes on from where it stopped" {
  var season = caught_halfway(each(Job.reseat, :lash, :salvage))
  if each(false, true) { season.give(Order { gap: lower, job: :sweep }) }
  expect work_resumes_at(edit season) == 11 and season.icefall.bridges[upper].snow == 180
}

test "the work on a job that's put off counts for no sweep, and no order that replaces it" {
  var season = caught_halfway(:reseat)
  season.give(Order { gap: lower, job: :sweep })
  run_to(edit season, 30)
  while season.keeper.ticks_worked() == 0 { season.advance() }
  expect season.keeper.ticks_worked() == 1
  season.give(Order { gap: upper, job: :salvage })
  expect work_resumes_at(edit season) == 1
}

test "an order to lay is taken in a gale, and the ladder is laid after it" {
  var season = Season(two_ladders(Weather {}).icefall.glacier, weather: one_storm(:gale, 30))
  run_to(edit season, 32, ticks: 20)
  expect objection_to(Order { gap: lower, job: :lay }, season) is none
  season.give(Order { gap: lower, job: :lay })
  expect run_to(edit season, 42, ticks: -1).is_empty() and season.icefall.placed() == 0
  expect run_to(edit season, 45).is_empty() and season.icefall.placed() == 1
}

test "a ladder that comes loose 6 hours before a gale is lost 10 hours into it, with its order" {
  // The lower ladder's head has a meter of ice under it, which is gone at hour 24.
  var season = two_ladders(one_storm(:gale, 30), widening: 0.04286)
  run_to(edit season, 31)
  expect season.icefall.bridges[lower].loose_since == 24 * ticks_per_hour
  season.give(Order { gap: lower, job: :salvage })
  expect run_to(edit season, 40, ticks: -1).is_empty()
  expect season.advance().map(words.mishap)
    == ["The glacier has taken 1 ladder.", "The keeper dropped an order. That ladder has gone."]
  expect tally(season.icefall) == (1, 1, 4, 1) and season.keeper.orders.is_empty()
}
