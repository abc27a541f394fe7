// Holds what the player is told about porters who are cut off to the porters' model, every hour of
// whole seasons.
import ../ice/calendar { ticks_per_hour }
import ../ice/weather { Climate }
import ../ladders/site { Gap }
import ../porters/chart { Chart }
import ./advice { Advice }
import ./order { Order }
import ./players { Player, Script }
import ./report { Report }
import ./season { Season }

// The block of each porter who has no way up, though their pack has one from base camp.
fn blocks_cut_off(season: Season) -> List<Int> {
  base_camp = Spot { ground: :moraine, point: Point(30.0, 63.0) }
  charts = Pack.all.map(pack => Chart(season.icefall, pack))
  season.caravan.walkers.filter_map(walker => {
    :block(block) = walker.ground else return none
    ways = charts[Int(walker.porter.pack)]
    here = Spot { ground: walker.ground, point: walker.position(season.icefall) }
    is_cut_off = ways.shortest_from(here) is none and ways.shortest_from(base_camp) is not none
    if is_cut_off { some(block) } else { none }
  })
}

// Returns whether the advice named porters who are cut off.
fn check(season: Season) -> Bool {
  blocks = blocks_cut_off(season)
  report = Report.of(season)
  flagged = report.cut_off.flat_map(it => List.filled(it.porters, it.block))
  expect flagged.sorted() == blocks.sorted()
  expect report.cut_off.size == Set.of(blocks).size
  headline = Advice.of(season, report).headline
  expect headline != if blocks.is_empty() { "Porters are cut off" } else { "The way is open" }
  headline == "Porters are cut off"
}

// A season takes some seconds, so the seeds are listed and not generated.
test "the player is told that the way is open only if nobody is cut off, however they play" {
  set_time_limit(10m)
  climate = each(Climate.fair, Climate.wild)
  player = each(Player.follower, Player.erratic)
  var hours_told = 0
  for glacier in 1..=4 {
    Script { glacier, climate, player }.watch(season => {
      if season.icefall.tick % ticks_per_hour == 0 and check(season) { hours_told += 1 }
    })
  }

  expect hours_told > 0
}

fn flags(season: Season) -> List<(Int, Int)> {
  Report.of(season).cut_off.map(it => (it.block, it.porters))
}

test "a block has one flag, whatever packs its porters carry" {
  set_time_limit(2m)
  (glacier, hours, block, packs) = each((39, 100, 28, "light"), (17, 210, 35, "light medium"))
  season = Script { glacier, player: :follower, hours }.play()
  waiting = season.caravan.walkers.filter(walker => walker.plan == :wait)
  expect waiting.map(walker => walker.porter.pack.name).sorted().join(" ") == packs
  expect flags(season) == [(block, waiting.size)]
}

test "no block is flagged when no pack has a way up from base camp" {
  set_time_limit(2m)
  var season = Script { glacier: 39, player: :follower, hours: 100 }.play()
  season.give(Order { gap: Gap { first: 29, second: 34 }, job: :salvage })
  while not season.keeper.orders.is_empty() { season.advance() }
  expect season.caravan.walkers.any(it => it.ground == :block(28) and it.plan == :wait)
  expect Report.of(season).open_to.is_empty() and flags(season).is_empty()
}
