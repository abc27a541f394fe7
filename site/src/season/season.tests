import ../ice/ice_fixtures { one_crevasse }
import ./season_fixtures { order_to, run_for, staircase }

test "the season ends after ten days, in which 150 porters arrive" {
  var season = staircase(2.0)
  run_for(edit season, hours: 250)
  expect season.is_over() and season.icefall.tick == 9600 and season.caravan.arrivals == 150
}

test "an order is refused if those ahead of it will use up the ladders, until one frees some" {
  var season = staircase(4.0)
  season.give(order_to(:lay, 0))
  run_for(edit season, hours: 5)
  for number in 1..3 { season.give(order_to(:lay, number)) }
  expect season.refusal(order_to(:lay, 2)) is none
  expect season.refusal(order_to(:lay, 3)) == Refusal.none_in_hand
  season.give(order_to(:salvage, 0))
  expect season.refusal(order_to(:lay, 3)) is none
}

test "a ladder can be reseated however many others have been promised" {
  var season = staircase(4.0)
  for number in 0..5 { season.give(order_to(:lay, number)) }
  while season.icefall.placed() == 0 { season.advance() }
  expect season.refusal(order_to(:reseat, 0)) is none
}

test "a lashed pair is lost as two ladders" {
  var season = Season(one_crevasse(5.5, widening: 0.05))
  season.give(order_to(:lay, 0))
  expect run_for(edit season, hours: 40) == [Mishap.came_loose, Mishap.lost(2)]
}

test "an order that will be dropped keeps no ladders from those behind it" {
  var season = staircase(6.0)
  for number in 0..3 { season.give(order_to(:lay, number)) }
  expect season.refusal(order_to(:lay, 3)) is none
}
