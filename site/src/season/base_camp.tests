import ../ice/ice_fixtures { one_storm }
import ../ladders/ladder_fixtures { tally }
import ../words
import ./order { Order }
import ./season { Mishap, Season }
import ./season_fixtures { in_rubble, on_the_route, pair, run_for, run_to, single, upper }

test "each ladder has its own two hours, and goes to the store however many the keeper carries" {
  var season = in_rubble(36)
  season.have_collected(pair)
  run_to(edit season, 36, ticks: 20)
  season.have_collected(single)
  for (ticks, counts) in [
    (-1, (3, 3, 1, 0)), (0, (1, 3, 3, 0)), (19, (1, 3, 3, 0)), (20, (0, 3, 4, 0)),
  ] {
    expect run_to(edit season, 38, ticks: ticks).is_empty() and tally(season.icefall) == counts
    expect season.keeper.orders.is_empty() and season.keeper.activity == :resting
  }

  expect run_to(edit season, 50).is_empty() and tally(season.icefall) == (0, 3, 4, 0)
}

test "ladders that are asked for together are stored together" {
  var season = in_rubble(36)
  for gap in [pair, single] { season.have_collected(gap) }
  expect run_to(edit season, 38).is_empty() and tally(season.icefall) == (0, 3, 4, 0)
}

test "a collection is dropped with a message if the glacier takes the ladder first, or on a tie" {
  var season = in_rubble(each(45, 44))
  season.have_collected(single)
  expect run_to(edit season, 46, ticks: -1).is_empty()
  expect season.advance().map(words.mishap)
    == ["The glacier has taken 3 ladders.", "The collection was dropped. That ladder has gone."]
  expect run_to(edit season, 60).is_empty() and tally(season.icefall) == (0, 3, 1, 3)
}

test "a ladder is saved with one tick to spare" {
  var season = in_rubble(43)
  run_to(edit season, 44, ticks: -1)
  season.have_collected(single)
  expect run_to(edit season, 60) == [Mishap.lost(2)] and tally(season.icefall) == (0, 3, 2, 2)
}

test "a collection can be canceled, and asking again starts a fresh two hours" {
  var season = in_rubble(36)
  season.have_collected(single)
  run_to(edit season, 37)
  season.cancel(single)
  run_to(edit season, 38)
  season.have_collected(single)
  expect run_to(edit season, 40, ticks: -1).is_empty() and tally(season.icefall) == (3, 3, 1, 0)
  expect season.advance().is_empty() and tally(season.icefall) == (2, 3, 2, 0)
}

test "asking again starts afresh even if the collection wasn't canceled" {
  var season = in_rubble(36)
  season.have_collected(single)
  run_to(edit season, 37)
  season.have_collected(single)
  expect run_to(edit season, 39, ticks: -1).is_empty() and tally(season.icefall) == (3, 3, 1, 0)
  expect run_to(edit season, 45).is_empty() and tally(season.icefall) == (2, 3, 2, 0)
}

test "a collection replaces the keeper's order, and a new order replaces the collection" {
  var season = in_rubble(33)
  (salvage, lay) = (Order { gap: single, job: :salvage }, Order { gap: upper, job: :lay })
  for order in [salvage, lay] { season.give(order) }
  run_to(edit season, 33, ticks: 10)
  season.have_collected(single)
  expect season.keeper.orders == [lay]

  season.give(salvage)
  expect season.keeper.orders == [lay, salvage] and not season.base_camp.is_collecting(single)
  while not season.keeper.orders.is_empty() {
    expect season.icefall.bridges.has(single) and season.advance().is_empty()
  }

  expect season.icefall.tick > 36 * ticks_per_hour and tally(season.icefall) == (3, 3, 1, 0)
  expect season.icefall.bridges.keys() == [pair, upper]
}

test "a gale keeps base camp waiting until it ends, but the two hours pass in it" {
  // The gale lasts from hour 31 to hour 43.
  (asked, stored) = each((30, 43), (35, 43), (42, 44))
  var season = in_rubble(asked, weather: one_storm(:gale, 31))
  season.have_collected(single)
  expect run_to(edit season, stored, ticks: -1).is_empty() and tally(season.icefall) == (3, 3, 1, 0)
  expect season.advance().is_empty() and tally(season.icefall) == (2, 3, 2, 0)
}

test "a ladder can be lost while base camp waits out a gale" {
  var season = in_rubble(36, weather: one_storm(:gale, 37))
  for gap in [pair, single] { season.have_collected(gap) }
  expect run_to(edit season, 60) == [Mishap.lost(3), :collection_dropped, :collection_dropped]
  expect tally(season.icefall) == (0, 3, 1, 3)
}

test "base camp waits for a porter to step off, and takes the ladder before the next steps on" {
  var season = on_the_route()
  while not season.icefall.bridges[pair].is_occupied() { season.advance() }
  run_for(edit season, ticks: 10)
  season.have_collected(pair)

  // The third porter is crossing as the two hours end.
  expect run_for(edit season, ticks: 109).is_empty() and tally(season.icefall) == (1, 2, 4, 0)
  expect season.advance().is_empty() and tally(season.icefall) == (0, 2, 5, 0)
  expect season.caravan.walkers.count(walker => walker.ground == :moraine) == 2
  expect season.caravan.walkers.size == 5
}

test "whether a ladder can be collected is judged when the player asks" {
  // Its foot leaves the moraine in the fifth hour.
  var season = on_the_route(speed: -0.24)
  run_to(edit season, 4)
  season.have_collected(pair)
  run_to(edit season, 5)
  expect season.have_collected(pair) fails OffMoraine {}
  expect run_to(edit season, 7).is_empty() and tally(season.icefall) == (0, 2, 5, 0)
}

test "a request that's refused leaves the keeper's order as it was" {
  var season = in_rubble(36)
  season.give(Order { gap: upper, job: :lay })
  expect season.have_collected(upper) fails OffMoraine {}
  expect season.keeper.orders.size == 1 and season.base_camp.asked_at.is_empty()
}
