// Holds fair seasons to figures that were taken from the game before it had any weather.
import ./players { Script }

// The loads, the porters who turned back and the ladders that were lost. Last comes the sum of the
// ticks at which the keeper was at work, which shifts if any errand does.
fn outcome_of(seed: Int) -> (Int, Int, Int, Int) {
  var work = 0
  season = Script { glacier: seed, player: :erratic }.watch(now => {
    if now.keeper.activity is :working(_) { work += now.icefall.tick }
  })

  (season.caravan.loads, season.caravan.turned_back, season.icefall.lost, work)
}

test "given the same orders, a fair season plays out as it always has" {
  set_time_limit(5m)
  (seed, outcome) = each(
    (1, (138, 62, 0, 5024975)),
    (2, (117, 68, 0, 6956397)),
    (3, (117, 67, 2, 6625097)),
    (42, (55, 94, 1, 6344570)),
  )
  expect outcome_of(seed) == outcome
}
