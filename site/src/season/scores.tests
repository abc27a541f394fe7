// What scripted players deliver in whole seasons. The exact figures were recorded from the game,
// and not worked out. They're here because a best score only means something while the same orders
// give the same season, so they should change only when a rule or a scripted player does.
import ../ice/calendar { season_hours }
import ../ice/weather { Climate }
import ./players { Player, Script }
import ./referee { Referee }

// The loads, the porters who turned back and the ladders that were lost. Last comes the sum of the
// ticks at which the keeper was at work, which shifts if any errand does.
fn outcome_of(seed: Int) -> (Int, Int, Int, Int) {
  var work = 0
  season = Script { glacier: seed, player: :erratic }.watch(now => {
    if now.keeper.activity is :working(_) { work += now.icefall.tick }
  })

  (season.caravan.loads, season.caravan.turned_back, season.icefall.lost, work)
}

test "an erratic player's fair seasons end with the recorded figures" {
  set_time_limit(5m)
  (seed, outcome) = each(
    (1, (138, 62, 0, 5024975)),
    (2, (117, 68, 0, 6956397)),
    (3, (117, 67, 2, 6625097)),
    (42, (55, 94, 1, 6344570)),
  )
  expect outcome_of(seed) == outcome
}

fn loads_on_first_30(player: Player, climate: Climate) -> List<Int> {
  List.filled_by(30, index => Script { glacier: index + 1, climate, player }.play().caravan.loads)
}

const fair_loads: List<Int> = [
  223, 236, 245, 268, 218, 253, 250, 253, 258, 274, 174, 231, 238, 171, 219, 262, 241, 271, 241,
  244, 199, 259, 272, 259, 280, 262, 272, 276, 242, 236,
]

expect fair_loads.sum() == 7327

test "a player who does what the glowing gaps and the flags say delivers the recorded loads" {
  set_time_limit(10m)
  expect loads_on_first_30(:follower, :fair) == fair_loads
}

test "that player delivers fewer in wild weather, and wins some back by bracing for gales" {
  set_time_limit(20m)
  unready = loads_on_first_30(:follower, :wild).sum()
  braced = loads_on_first_30(:bracing_follower, :wild).sum()
  expect unready == 6148
  expect unready < fair_loads.sum() and unready < braced
}

// Plays a season under a referee. Returns the loads that were delivered.
fn steady_loads(seed: Int, hours_at_work: Int) -> Int {
  script = Script { glacier: seed, player: :steady, hours_on: hours_at_work }
  var referee = Referee(script)
  script.play_by((edit season) => referee.advance(edit season)).caravan.loads
}

test "a route that's kept up delivers far more than one that's laid and left" {
  set_time_limit(2m)
  seed = each(1..4)
  expect steady_loads(seed, season_hours) > max(2 * steady_loads(seed, 20), 100)
}
