// Holds what the player is told about porters who are cut off to the porters' model, every hour of
// whole seasons.
import random
import ../ice/calendar { ticks_per_hour }
import ../ice/point { Point }
import ../ice/weather { Climate, Weather }
import ../ladders/sag { Pack }
import ../panel/advice { Advice }
import ../porters/chart { Chart }
import ../porters/route { Spot }
import ./opening
import ./players { follow_scout, play_erratically }
import ./report { Report }
import ./season { Season }

// The block of each porter who has no way up, though their pack has one from base camp.
fn blocks_cut_off(season: Season) -> List<Int> {
  base_camp = Spot { ground: :moraine, point: Point(30.0, 63.0) }
  charts = Pack.all.map(pack => Chart(season.icefall, pack))
  season.caravan.walkers.filter_map(walker => {
    :block(block) = walker.ground else return none
    ways = charts[Int(walker.porter.pack)]
    here = Spot { ground: walker.ground, point: walker.position(season.icefall) }
    is_cut_off = ways.shortest_from(here) is none and ways.shortest_from(base_camp) is not none
    if is_cut_off { some(block) } else { none }
  })
}

// Returns whether the advice named porters who are cut off.
fn check(season: Season) -> Bool {
  blocks = blocks_cut_off(season)
  report = Report.of(season)
  headline = Advice.of(season, report).headline
  expect headline != if blocks.is_empty() { "Porters are cut off" } else { "The way is open" }
  headline == "Porters are cut off"
}

// A season takes some seconds, so the seeds are listed and not generated.
test "the player is told that the way is open only if nobody is cut off, however they play" {
  set_time_limit(10m)
  climate = each(Climate.fair, Climate.wild)
  is_erratic = each(false, true)
  var hours_told = 0
  for seed in 1..=4 {
    var season = Season(opening.glacier(seed), weather: Weather.of(climate, seed))
    var rng = random.new(seed)
    while not season.is_over() {
      if is_erratic { play_erratically(edit season, edit rng) } else { follow_scout(edit season) }
      season.advance()
      if season.icefall.tick % ticks_per_hour == 0 and check(season) { hours_told += 1 }
    }
  }

  expect hours_told > 0
}
