import ../ice/ice_fixtures { one_crevasse }
import ./season_fixtures { order_to, run_for, staircase }

// A season on this ice as it stands, with no porters and no orders. It's not with the other
// fixtures because only this module can build a Season.
pub fn season_on(icefall: Icefall) -> Season { Season { icefall, film: [] } }

test "the season ends after ten days, in which 150 porters arrive" {
  var season = staircase(2.0)
  run_for(edit season, hours: 250)
  expect season.is_over() and season.icefall.tick == 9600 and season.caravan.arrivals == 150
}

test "a lashed pair is lost as two ladders" {
  var season = Season(one_crevasse(5.5, widening: 0.05))
  season.give(order_to(:lay, 0))
  expect run_for(edit season, hours: 40) == [Mishap.came_loose, Mishap.lost(2)]
}
