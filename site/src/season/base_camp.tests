import ../ice/ice_fixtures { one_storm, slab }
import ../ice/glacier { Glacier }
import ../ice/weather { Weather }
import ../ladders/icefall { Refusal }
import ../ladders/ladder_fixtures { tally }
import ../words
import ./order { Order }
import ./prospect { Prospect }
import ./season { Mishap, Season }
import ./season_fixtures { run_for, run_to }

const pair = Gap { first: 0, second: 1 }
const single = Gap { first: 2, second: 3 }
const upper = Gap { first: 4, second: 5 }

// A lashed pair and a single ladder sink into the rubble at hour 30, and will be lost at hour 46.
// The keeper carries three ladders, and one is stored.
fn in_rubble(hour: Int, weather: Weather = Weather {}) -> Season {
  // The head of each is at y = 41, with 9 meters to go.
  speed = 9.001 / 30.0
  glacier = Glacier([
    slab(46.5, 52.0, x: 15.0, speed: speed),
    slab(37.0, 42.5, x: 15.0, speed: speed),
    slab(44.0, 49.0, speed: speed),
    slab(37.0, 42.0, speed: speed),
    slab(22.0, 30.0),
    slab(12.0, 20.0),
  ])
  var season = Season(glacier, weather: weather)
  for gap in [pair, single, upper] { season.give(Order { gap, job: :lay }) }
  run_to(edit season, 15)
  season.give(Order { gap: upper, job: :salvage })
  run_to(edit season, hour)
  expect tally(season.icefall) == (3, 3, 1, 0)
  expect season.icefall.bridges.map((_, bridge) => bridge.falls_at()) == [46 * 40, 46 * 40]
  season
}

test "each ladder has its own two hours, and goes to the store however many the keeper carries" {
  var season = in_rubble(36)
  season.have_collected(pair)
  run_to(edit season, 36, ticks: 20)
  season.have_collected(single)
  for (ticks, counts) in [
    (-1, (3, 3, 1, 0)), (0, (1, 3, 3, 0)), (19, (1, 3, 3, 0)), (20, (0, 3, 4, 0)),
  ] {
    expect run_to(edit season, 38, ticks: ticks).is_empty() and tally(season.icefall) == counts
    expect season.keeper.orders.is_empty() and season.keeper.activity == :resting
  }

  expect run_to(edit season, 50).is_empty() and tally(season.icefall) == (0, 3, 4, 0)
}

test "ladders that are asked for together are stored together" {
  var season = in_rubble(36)
  for gap in [pair, single] { season.have_collected(gap) }
  expect run_to(edit season, 38).is_empty() and tally(season.icefall) == (0, 3, 4, 0)
}

test "a collection is dropped with a message if the glacier takes the ladder first, or on a tie" {
  var season = in_rubble(each(45, 44))
  season.have_collected(single)
  expect run_to(edit season, 46, ticks: -1).is_empty()
  expect season.advance().map(words.mishap)
    == ["The glacier has taken 3 ladders.", "The collection was dropped. That ladder has gone."]
  expect run_to(edit season, 60).is_empty() and tally(season.icefall) == (0, 3, 1, 3)
}

test "a ladder is saved with one tick to spare" {
  var season = in_rubble(43)
  run_to(edit season, 44, ticks: -1)
  season.have_collected(single)
  expect run_to(edit season, 60) == [Mishap.lost(2)] and tally(season.icefall) == (0, 3, 2, 2)
}

test "a collection can be canceled, and asking again starts a fresh two hours" {
  var season = in_rubble(36)
  season.have_collected(single)
  run_to(edit season, 37)
  season.cancel(single)
  run_to(edit season, 38)
  season.have_collected(single)
  expect run_to(edit season, 40, ticks: -1).is_empty() and tally(season.icefall) == (3, 3, 1, 0)
  expect season.advance().is_empty() and tally(season.icefall) == (2, 3, 2, 0)
}

test "asking again starts afresh even if the collection wasn't canceled" {
  var season = in_rubble(36)
  season.have_collected(single)
  run_to(edit season, 37)
  season.have_collected(single)
  expect run_to(edit season, 39, ticks: -1).is_empty() and tally(season.icefall) == (3, 3, 1, 0)
  expect run_to(edit season, 45).is_empty() and tally(season.icefall) == (2, 3, 2, 0)
}

test "a collection replaces the keeper's order, and a new order replaces the collection" {
  var season = in_rubble(33)
  (salvage, lay) = (Order { gap: single, job: :salvage }, Order { gap: upper, job: :lay })
  for order in [salvage, lay] { season.give(order) }
  run_to(edit season, 33, ticks: 10)
  season.have_collected(single)
  expect season.keeper.orders == [lay]

  season.give(salvage)
  expect season.keeper.orders == [lay, salvage] and not season.base_camp.is_collecting(single)
  while not season.keeper.orders.is_empty() {
    expect season.icefall.bridges.has(single) and season.advance().is_empty()
  }

  expect season.icefall.tick > 36 * ticks_per_hour and tally(season.icefall) == (3, 3, 1, 0)
  expect season.icefall.bridges.keys() == [pair, upper]
}

test "a ladder isn't spare until it's in the store" {
  // Three pairs leave one ladder, and the lowest pair has its foot on the moraine.
  var season =
    Season(Glacier(List.filled_by(5, i => slab(50.0 - 10.0 * F64(i), 56.0 - 10.0 * F64(i)))))
  lays = List.filled_by(4, first => Order { gap: Gap { first, second: first + 1 }, job: :lay })
  for order in lays[..3] { season.give(order) }
  run_to(edit season, 23)
  season.have_collected(pair)
  while season.icefall.bridges.has(pair) {
    expect season.refusal(lays[3]) == Refusal.not_yet_collected
    season.advance()
  }

  expect season.refusal(lays[3]) is none
}

test "a gale keeps base camp waiting until it ends, but the two hours pass in it" {
  // The gale lasts from hour 31 to hour 43.
  (asked, stored) = each((30, 43), (35, 43), (42, 44))
  var season = in_rubble(asked, weather: one_storm(:gale, 31))
  season.have_collected(single)
  expect run_to(edit season, stored, ticks: -1).is_empty() and tally(season.icefall) == (3, 3, 1, 0)
  expect season.advance().is_empty() and tally(season.icefall) == (2, 3, 2, 0)
}

test "a ladder can be lost while base camp waits out a gale" {
  var season = in_rubble(36, weather: one_storm(:gale, 37))
  for gap in [pair, single] { season.have_collected(gap) }
  expect run_to(edit season, 60) == [Mishap.lost(3), :collection_dropped, :collection_dropped]
  expect tally(season.icefall) == (0, 3, 1, 3)
}

// The only way up is by a ladder whose foot is on the moraine, at y = 51. Its blocks may slide.
fn on_the_route(speed: F64 = 0.0, weather: Weather = Weather {}) -> Season {
  glacier = Glacier([slab(50.0, 56.0, speed: speed), slab(5.0, 48.0, speed: speed)])
  var season = Season(glacier, weather: weather)
  season.give(Order { gap: pair, job: :lay })
  while season.icefall.bridges.is_empty() { season.advance() }
  season
}

test "base camp waits for a porter to step off, and takes the ladder before the next steps on" {
  var season = on_the_route()
  while not season.icefall.bridges[pair].is_occupied() { season.advance() }
  run_for(edit season, ticks: 10)
  season.have_collected(pair)

  // The third porter is crossing as the two hours end.
  expect run_for(edit season, ticks: 109).is_empty() and tally(season.icefall) == (1, 2, 4, 0)
  expect season.advance().is_empty() and tally(season.icefall) == (0, 2, 5, 0)
  expect season.caravan.walkers.count(walker => walker.ground == :moraine) == 2
  expect season.caravan.walkers.size == 5
}

test "whether a ladder can be collected is judged when the player asks" {
  // Its foot leaves the moraine in the fifth hour.
  var season = on_the_route(speed: -0.24)
  run_to(edit season, 4)
  season.have_collected(pair)
  run_to(edit season, 5)
  expect season.have_collected(pair) fails Refusal.off_moraine
  expect run_to(edit season, 7).is_empty() and tally(season.icefall) == (0, 2, 5, 0)
}

test "a request that's refused leaves the keeper's order as it was" {
  var season = in_rubble(36)
  season.give(Order { gap: upper, job: :lay })
  expect season.have_collected(upper) fails Refusal.off_moraine
  expect season.keeper.orders.size == 1 and season.base_camp.asked_at.is_empty()
}

test "asking again is foreseen afresh, and can lose a ladder that would have been saved" {
  var season = in_rubble(43)
  run_to(edit season, 44, ticks: -1)
  expect Prospect.of_asking(single, season) == Prospect.on_time
  season.have_collected(single)
  season.advance()
  expect Prospect.of(single, season) == :on_time
  expect Prospect.of_asking(single, season) == Prospect.lost_first
  expect Prospect.of_asking(upper, season) is none
}

test "a gale is only blamed if it's still blowing when the two hours are up" {
  // The gale lasts from hour 31 to hour 43.
  (ticks, prospect) = each((-1, Prospect.after_gale(2)), (0, Prospect.on_time))
  var season = in_rubble(40, weather: one_storm(:gale, 31))
  run_to(edit season, 41, ticks: ticks)
  expect Prospect.of_asking(single, season) == prospect
}

test "it's foreseen that a porter would hold base camp up until a gale starts" {
  var season = on_the_route(weather: one_storm(:gale, 5))
  run_to(edit season, 3, ticks: -1)
  expect Prospect.of_asking(pair, season) == Prospect.after_gale(14)

  season.have_collected(pair)
  expect run_to(edit season, 17, ticks: -1).is_empty() and tally(season.icefall) == (1, 2, 4, 0)
  expect season.advance().is_empty() and tally(season.icefall) == (0, 2, 5, 0)
}
