import ../ice/calendar { ticks_per_hour }
import ../ice/ice_fixtures { one_crevasse }
import ./season { Season }
import ./season_fixtures { order_to, run_for }

test "the film has each hour's ladders and way, and adds up each day's loads" {
  var season = Season(one_crevasse(2.0))
  run_for(edit season, hours: 1)
  season.give(order_to(:lay, 0))
  run_for(edit season, hours: 47)
  expect season.film.size == 49 and season.film[48].tick == 48 * ticks_per_hour
  expect season.film[..5].map(frame => frame.bridges.size) == [0, 0, 0, 1, 1]
  expect hours_open(season.film) == 46

  // A climb takes about 14 hours, and a line takes four more to finish. So the first day sees seven
  // or eight porters in, and each later day fifteen.
  expect loads_by_day(season.film) == [15, 30]
}

test "a frame has the store, the porters, and a way that only light porters can take" {
  var season = Season(one_crevasse(5.5))
  season.give(order_to(:lay, 0))
  run_for(edit season, hours: 4)
  frame = season.film[4]
  expect (frame.stored, frame.walkers.size) == (4, 5)
  expect frame.way.map(point => point.y) == [63.0, 50.0, 50.0, 34.25, 27.25, 8.0, 8.0, 4.2]
}
