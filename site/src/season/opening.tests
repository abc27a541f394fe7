import ../ice/weather { Climate }
import ../ladders/sag { Pack }
import ../porters/chart { Chart }
import ./players { in_tab_order, new_season, suggested_gaps }

// Orders the glowing gaps as Tab visits them, before the clock moves. Each has to be laid, and the
// porters' model then has to find a way up.
pub fn check_opening(seed: Int, climate: Climate) {
  var season = new_season(seed, climate)
  gaps = in_tab_order(suggested_gaps(season.icefall))
  expect 2 <= gaps.sum(gap => Order { gap, job: :lay }.ladders_needed(season.icefall)) <= 7
  for gap in gaps {
    expect objection_to(Order { gap, job: :lay }, season) is none
    season.give(Order { gap, job: :lay })
  }

  while not season.keeper.orders.is_empty() {
    expect season.advance().all(mishap => mishap is not :gave_up(_))
  }

  expect not gaps.is_empty() and season.icefall.bridges.keys() == gaps
  expect Chart(season.icefall, Pack.light).shortest_from(trail.trailhead) is not none
}

// On the ice that these numbers first give, an order is dropped or no way opens.
pub const troubled: List<Int> = [
  285, 631, 827, 1598, 2894, 3769, 4402, 4460, 4706, 5169, 6326, 6662, 6742, 6797, 8090, 8557, 8723,
  9084, 9457, 9517, 9755,
]

test "the opening line is laid and opens a way, even where the first ice wouldn't allow it" {
  set_time_limit(5m)
  check_opening(each(troubled), each(Climate.fair, Climate.wild))
}

test "the opening line is laid and opens a way on any glacier" (seed: Int, climate: Climate) {
  set_time_limit(5m)
  check_opening(seed, climate)
}
