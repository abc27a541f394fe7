import ../ice/ice_fixtures { one_crevasse, one_storm, slab }
import ../ladders/ladder_fixtures { tally }
import ../words
import ./keeper { Activity }
import ./opening
import ./order { Job }
import ./season_fixtures { run_for }

fn gap(number: Int) -> Gap { Gap { first: number, second: number + 1 } }
fn order(job: Job, number: Int) -> Order { Order { gap: gap(number), job } }

// Six slabs, one above the other, with five crevasses of this width between them.
fn staircase(width: F64) -> Season {
  Season(Glacier(List.filled_by(6, i => slab(43.0 - 8.0 * F64(i) + width, 51.0 - 8.0 * F64(i)))))
}

test "the keeper goes to the store for more ladders, and to make room for a salvaged one" {
  var season = staircase(2.0)
  for number in 0..4 { season.give(order(:lay, number)) }
  expect run_for(edit season, hours: 20).is_empty()
  expect tally(season.icefall) == (4, 2, 1, 0)

  for number in 0..2 { season.give(order(:salvage, number)) }
  expect run_for(edit season, hours: 20).is_empty()
  expect tally(season.icefall) == (2, 3, 2, 0)
}

test "wide gaps take two ladders each, until there aren't enough" {
  var season = staircase(4.0)
  for number in 0..4 { season.give(order(:lay, number)) }
  expect run_for(edit season, hours: 30) == [Mishap.gave_up(:none_in_hand)]
  expect tally(season.icefall) == (6, 1, 0, 0) and season.keeper.orders.is_empty()
}

test "an order that's given twice is done once, and one that's canceled isn't done" {
  var season = staircase(2.0)
  for number in [0, 0, 1] { season.give(order(:lay, number)) }
  season.cancel(gap(1))
  expect run_for(edit season, hours: 10).is_empty()
  expect season.icefall.bridges.keys() == [gap(0)]
}

test "the keeper waits for a porter to step off, and lifts the ladder before the next steps on" {
  var season = Season(one_crevasse(2.0))
  season.give(order(:lay, 0))
  while season.icefall.bridges.get(gap(0))?.is_occupied() != true { season.advance() }
  season.give(order(:salvage, 0))

  // The keeper gets there and is ready while the second porter is crossing.
  run_for(edit season, ticks: 79)
  expect season.keeper.activity == Activity.waiting_for_porter
    and tally(season.icefall) == (1, 2, 4, 0)
  season.advance()
  expect tally(season.icefall) == (0, 3, 4, 0)
  expect season.caravan.walkers.count(walker => walker.ground == :block(1)) == 2
}

test "a ladder that comes loose is lost, unless a second is lashed to it in time" {
  var season = Season(one_crevasse(3.0, widening: 0.05))
  season.give(order(:lay, 0))
  expect run_for(edit season, hours: 14) == [Mishap.came_loose]

  var neglected = copy season
  neglected.give(order(:reseat, 0))
  expect run_for(edit neglected, hours: 16) == [Mishap.gave_up(:no_foothold), Mishap.lost(1)]

  season.give(order(:lash, 0))
  expect run_for(edit season, hours: 16).is_empty() and tally(season.icefall) == (2, 1, 4, 0)
}

test "the season ends after ten days, in which 150 porters arrive" {
  var season = staircase(2.0)
  run_for(edit season, hours: 250)
  expect season.is_over() and season.icefall.tick == 9600 and season.caravan.arrivals == 150
}

test "an order is refused if those ahead of it will use up the ladders, until one frees some" {
  var season = staircase(4.0)
  season.give(order(:lay, 0))
  run_for(edit season, hours: 5)
  for number in 1..3 { season.give(order(:lay, number)) }
  expect season.refusal(order(:lay, 2)) is none
  expect season.refusal(order(:lay, 3)) == Refusal.none_in_hand
  season.give(order(:salvage, 0))
  expect season.refusal(order(:lay, 3)) is none
}

test "the film has each hour's ladders and way, and adds up each day's loads" {
  var season = Season(one_crevasse(2.0))
  run_for(edit season, hours: 1)
  season.give(order(:lay, 0))
  run_for(edit season, hours: 47)
  expect season.film.size == 49 and season.film[48].tick == 48 * ticks_per_hour
  expect season.film[..5].map(frame => frame.bridges.size) == [0, 0, 0, 1, 1]
  expect film.hours_open(season.film) == 46

  // A climb takes about 14 hours, and a line takes four more to finish. So the first day sees seven
  // or eight porters in, and each later day fifteen.
  expect film.loads_by_day(season.film) == [15, 30]
}

test "a frame has the store, the porters, and a way that only light porters can take" {
  var season = Season(one_crevasse(5.5))
  season.give(order(:lay, 0))
  run_for(edit season, hours: 4)
  frame = season.film[4]
  expect (frame.stored, frame.walkers.size) == (4, 5)
  expect frame.way.map(point => point.y) == [63.0, 50.0, 50.0, 34.25, 27.25, 8.0, 8.0, 4.2]
}

test "orders are done in the order that they were given" {
  var season = staircase(2.0)
  for number in [1, 2, 0] { season.give(order(:lay, number)) }
  run_for(edit season, hours: 10)
  expect season.icefall.bridges.keys() == [gap(1), gap(2), gap(0)]
}

test "a job starts afresh if it's replaced, but not if another is ordered or canceled" {
  var season = staircase(2.0)
  season.give(order(:lay, 0))
  while season.keeper.ticks_worked() < 10 { season.advance() }
  season.give(order(:lay, 1))
  season.cancel(gap(1))
  expect season.keeper.ticks_worked() == 10
  season.give(order(:lay, 0))
  expect season.keeper.ticks_worked() == 0
}

test "a lashed pair stays a pair when it's reseated, and a full keeper makes room for both" {
  var season = staircase(2.0)
  for job in [Job.lay, :lash, :reseat] {
    season.give(order(job, 0))
    expect run_for(edit season, hours: 5).is_empty()
  }

  expect tally(season.icefall) == (2, 1, 4, 0)
  for (job, number) in [(Job.lay, 1), (Job.lay, 2), (Job.salvage, 1), (Job.salvage, 0)] {
    season.give(order(job, number))
    expect run_for(edit season, hours: 8).is_empty()
  }

  expect tally(season.icefall) == (1, 3, 3, 0)
}

test "the last ladder can be used" {
  var season = staircase(2.0)
  for number in 0..5 { season.give(order(:lay, number)) }
  run_for(edit season, hours: 20)
  for number in 0..2 { season.give(order(:lash, number)) }
  expect run_for(edit season, hours: 20).is_empty() and tally(season.icefall) == (7, 0, 0, 0)
}

test "a ladder can be reseated however many others have been promised" {
  var season = staircase(4.0)
  for number in 0..5 { season.give(order(:lay, number)) }
  while season.icefall.placed() == 0 { season.advance() }
  expect season.refusal(order(:reseat, 0)) is none
}

test "a lashed pair is lost as two ladders" {
  var season = Season(one_crevasse(5.5, widening: 0.05))
  season.give(order(:lay, 0))
  expect run_for(edit season, hours: 40) == [Mishap.came_loose, Mishap.lost(2)]
}

test "an order for a ladder that nobody could cross is dropped, and its ladders are kept" {
  var season = Season(opening.glacier(84))
  for (first, second) in [(4, 10), (14, 19)] {
    wanted = Order { gap: Gap { first, second }, job: :lay }
    expect season.refusal(wanted) is none
    season.give(wanted)
  }

  messages = run_for(edit season, hours: 12).map(words.mishap)
  expect season.icefall.bridges.keys() == [Gap { first: 4, second: 10 }]
  expect tally(season.icefall) == (1, 2, 4, 0) and season.keeper.orders.is_empty()
  expect messages == ["The keeper dropped an order. Nobody could cross a ladder there."]
}

test "the keeper doesn't set out to lay a ladder that's no use, and goes on to the next order" {
  var season = Season(Glacier([slab(40.0, 53.0), slab(22.0, 34.0), slab(5.0, 20.0)]))
  for number in 0..2 { season.give(order(:lay, number)) }
  expect season.advance() == [Mishap.gave_up(:bears_nobody)]
  expect run_for(edit season, hours: 8).is_empty() and season.icefall.bridges.keys() == [gap(1)]
}

test "an order that will be dropped keeps no ladders from those behind it" {
  var season = staircase(6.0)
  for number in 0..3 { season.give(order(:lay, number)) }
  expect season.refusal(order(:lay, 3)) is none
}

test "a ladder is still lashed or reseated if nobody could then cross it" {
  // The crevasse opens from 3 meters to 6 in the fifth hour.
  var lower = slab(31.0, 54.0)
  for edit pose in lower.track[5..] { pose.center.y += 3.0 }
  var season = Season(Glacier([lower, slab(5.0, 28.0)]))
  season.give(order(:lay, 0))
  expect run_for(edit season, hours: 6) == [Mishap.came_loose]
  for job in [Job.lash, :reseat] {
    season.give(order(job, 0))
    expect run_for(edit season, hours: 20).is_empty() and tally(season.icefall) == (2, 1, 4, 0)
    expect not season.icefall.would_hold(season.icefall.bridges[gap(0)], :light)
  }
}

// The ticks that the keeper spends at work, until there are no orders left.
fn ticks_at_work(edit season: Season) -> Int {
  var ticks = 0
  while not season.keeper.orders.is_empty() {
    expect season.advance().is_empty()
    if season.keeper.activity is :working(_) { ticks += 1 }
  }

  ticks
}

test "a sweep takes half as long as a reseat, and is only for a ladder with snow on it" {
  var season = Season(one_crevasse(3.0), weather: one_storm(:snowfall, 30))
  expect season.refusal(order(:sweep, 0)) == Refusal.no_ladder_there
  season.give(order(:lay, 0))
  run_for(edit season, hours: 30)
  expect season.refusal(order(:sweep, 0)) == Refusal.no_snow
  run_for(edit season, hours: 12)
  (job, ticks) = each((Job.sweep, 12), (Job.reseat, 24))
  expect season.refusal(order(job, 0)) is none
  season.give(order(job, 0))
  expect ticks_at_work(edit season) == ticks and season.icefall.bridges[gap(0)].snow == 0
}

test "a ladder that's loose, and too short to reseat, gathers snow and can be swept" {
  var season = Season(one_crevasse(3.0, widening: 0.05), weather: one_storm(:snowfall, 2))
  season.give(order(:lay, 0))
  expect run_for(edit season, hours: 14) == [Mishap.came_loose]
  before = copy season.icefall.bridges[gap(0)]
  expect before.snow == 180 and season.refusal(order(:reseat, 0)) == Refusal.no_foothold
  season.give(order(:sweep, 0))
  expect run_for(edit season, hours: 2).is_empty()
    and season.icefall.bridges[gap(0)] == before.swept()
}
