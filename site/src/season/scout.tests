import ../ice/calendar { season_hours }
import ../ice/flow
import ../ladders/icefall { ladder_count }
import ./order { Order }
import ./players { play_steadily }
import ./referee { Referee }
import ./season { Season }

test "every glacier can be opened on its first day with the ladders that there are" (seed: u16) {
  set_time_limit(2m)
  icefall = Icefall(flow.generate(seed))
  gaps = suggest(icefall, open_sites(icefall))
  expect 2 <= gaps.sum(gap => Order { gap, job: :lay }.ladders_needed(icefall)) <= ladder_count
}

// Plays a season under a referee. Returns the loads that were delivered.
fn play(seed: Int, hours_at_work: Int) -> Int {
  var season = Season(flow.generate(seed))
  var referee = Referee(season)
  while not season.is_over() {
    if season.icefall.tick < hours_at_work * ticks_per_hour { play_steadily(edit season) }
    referee.advance(edit season)
  }

  season.caravan.loads
}

test "a route that's kept up delivers far more than one that's laid and left" {
  set_time_limit(2m)
  seed = each(1..4)
  expect play(seed, season_hours) > max(2 * play(seed, 20), 100)
}
