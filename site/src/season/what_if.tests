import ../ice/glacier { Glacier }
import ../ice/ice_fixtures { slab }
import ./season_fixtures { gap_after, order_to, run_for, run_to, staircase }

test "an order is refused if those ahead of it will use up the ladders, until one frees some" {
  var season = staircase(4.0)
  season.give(order_to(:lay, 0))
  run_for(edit season, hours: 5)
  for number in 1..3 { season.give(order_to(:lay, number)) }
  expect objection_to(order_to(:lay, 2), season) is none
  expect objection_to(order_to(:lay, 3), season) == Objection.refused(:none_in_hand)
  season.give(order_to(:salvage, 0))
  expect objection_to(order_to(:lay, 3), season) is none
}

test "a ladder can be reseated however many others have been promised" {
  var season = staircase(4.0)
  for number in 0..5 { season.give(order_to(:lay, number)) }
  while season.icefall.placed() == 0 { season.advance() }
  expect objection_to(order_to(:reseat, 0), season) is none
}

test "an order that will be dropped keeps no ladders from those behind it" {
  var season = staircase(6.0)
  for number in 0..3 { season.give(order_to(:lay, number)) }
  expect objection_to(order_to(:lay, 3), season) is none
}

test "a ladder isn't spare until it's in the store" {
  // Three pairs leave one ladder, and the lowest pair has its foot on the moraine.
  var season =
    Season(Glacier(List.filled_by(5, i => slab(50.0 - 10.0 * F64(i), 56.0 - 10.0 * F64(i)))))
  for number in 0..3 { season.give(order_to(:lay, number)) }
  run_to(edit season, 23)
  season.have_collected(gap_after(0))
  while season.icefall.bridges.has(gap_after(0)) {
    expect objection_to(order_to(:lay, 3), season) == Objection.not_yet_collected
    season.advance()
  }

  expect objection_to(order_to(:lay, 3), season) is none
}
