// Scripted players, for the tests that play long seasons on the glaciers that the page gives.
import random { Rng }
import ../ice/calendar { day_of, season_hours, ticks_per_hour }
import ../ice/weather { Climate, Weather }
import ../ladders/bridge { Bridge }
import ../ladders/icefall { Icefall }
import ../ladders/site { Gap, survey }
import ./opening
import ./order { Job, Order }
import ./outlook { Outlook }
import ./scout { open_sites, suggest }
import ./season { Season }
import ./season_fixtures { run_to }
import ./what_if { objection_to }

pub type Player = steady | follower | bracing_follower | erratic

// The player works for `hours_on`, rests for `hours_off`, and so on until `hours` have passed. The
// glacier's number also seeds whatever they do at random.
pub data Script {
  glacier: Int,
  climate: Climate = :fair,
  player: Player,
  hours_on: Int = season_hours,
  hours_off: Int = season_hours,
  hours: Int = season_hours,
}

pub fn new_season(glacier: Int, climate: Climate) -> Season {
  Season(opening.glacier(glacier), weather: Weather.of(climate, glacier))
}

pub fn Script.play(self) -> Season {
  @play_by((edit season) => { season.advance() })
}

// Shows the season to `look` after every tick.
pub fn Script.watch(self, look: fn(Season)) -> ignorable Season {
  @play_by((edit season) => {
    season.advance()
    look(season)
  })
}

// `advance` has to run one tick, and is called after the player's turn.
pub fn Script.play_by(self, advance: fn(edit Season)) -> ignorable Season {
  var season = new_season(@glacier, @climate), rng = random.new(@glacier)
  for tick in 0..@hours * ticks_per_hour {
    if tick / ticks_per_hour % (@hours_on + @hours_off) < @hours_on {
      take_turn(@player, edit season, edit rng)
    }

    advance(edit season)
  }

  season
}

fn take_turn(player: Player, edit season: Season, edit rng: Rng) {
  match player {
    :steady => play_steadily(edit season)
    :follower => follow_scout(edit season)
    :bracing_follower => {
      follow_scout(edit season)
      brace_for_gales(edit season)
    }
    :erratic => play_erratically(edit season, edit rng)
  }
}

// Orders the glowing gaps at the start, as Tab visits them, and nothing else until `hour` begins.
pub fn lay_and_leave(glacier: Int, hour: Int) -> Season {
  var season = new_season(glacier, :fair)
  for gap in in_tab_order(suggested_gaps(season.icefall)) { season.give(Order { gap, job: :lay }) }
  run_to(edit season, hour)
  season
}

pub fn in_tab_order(gaps: [Gap]) -> List<Gap> { gaps.sorted_by(gap => (gap.first, gap.second)) }

// Each hour that the keeper is free, this mends what's flagged, salvages what's unused or lays
// what's suggested.
fn play_steadily(edit season: Season) {
  is_free = season.icefall.tick % ticks_per_hour == 0 and season.keeper.orders.is_empty()
  if is_free and next_order(season.icefall) is some(order) { season.give(order) }
}

// Each hour that the keeper is free, this does all that the glowing gaps and the flags say.
fn follow_scout(edit season: Season) {
  is_free = season.icefall.tick % ticks_per_hour == 0 and season.keeper.orders.is_empty()
  if not is_free { return }
  for order in suggest(season.icefall, open_sites(season.icefall)).orders() {
    expect objection_to(order, season) is none
    season.give(order)
  }
}

// In each of the five hours before a gale, this reseats every ladder that would then bear more in
// it, and has no order yet.
fn brace_for_gales(edit season: Season) {
  icefall = copy season.icefall
  is_near = icefall.weather.storms.any(
    storm => storm.kind == :gale and 0 < storm.starts() - icefall.tick <= 5 * ticks_per_hour
  )
  if not is_near or icefall.tick % ticks_per_hour != 0 { return }
  for gap, bridge in icefall.bridges {
    order = Order { gap, job: :reseat }
    reseated = order.preview(icefall) else continue
    is_better = loads_in_gale(reseated, icefall) > loads_in_gale(bridge, icefall)
    if is_better and season.keeper.order_at(gap) is none { season.give(order) }
  }
}

fn loads_in_gale(bridge: Bridge, icefall: Icefall) -> Int {
  :resting(span, _, _) = Outlook.of(bridge, icefall) else return 0
  bridge.heaviest_in_gale(span)?.loads else 0
}

// Keeps up a route as the steady player does, but neglects it for two days. Every few hours, it
// cancels an order or gives one at random, which may be useless, harmful or impossible. Now
// and then it sweeps a ladder.
fn play_erratically(edit season: Season, edit rng: Rng) {
  if day_of(season.icefall.tick) is not 7..=8 { play_steadily(edit season) }
  match rng.below(16 * ticks_per_hour) {
    0 => if rng.choice(survey(season.icefall.glacier, season.icefall.tick)) is some(site) {
      season.give(Order {
        gap: site.gap,
        job: if rng.chance(0.7) { :lay } else { any_job(edit rng, season.icefall) },
      })
    }
    1 | 2 => if rng.choice(season.icefall.bridges.keys()) is some(gap) {
      season.give(Order { gap, job: any_job(edit rng, season.icefall) })
    }
    3 | 4 => if rng.choice(season.keeper.orders) is some(order) { cancel(edit season, order) }
    5..=12 => if season.icefall.bridges.keys()
          .first_where(gap => season.icefall.bridges[gap].snow > 0)
        is some(gap) {
      season.give(Order { gap, job: :sweep })
    }
    else => return
  }
}

fn cancel(edit season: Season, order: Order) {
  others = season.keeper.orders.filter(other => other != order)
  season.cancel(order.gap)
  expect season.keeper.orders == others
}

// Fair weather leaves nothing to sweep.
fn any_job(edit rng: Rng, icefall: Icefall) -> Job {
  jobs = Job.all.filter(job => job != :sweep or not icefall.weather.storms.is_empty())
  jobs[rng.below(jobs.size)]
}

pub fn suggested_gaps(icefall: Icefall) -> List<Gap> {
  suggest(icefall, open_sites(icefall)).hops().filter_map(hop => hop.gap)
}

fn next_order(icefall: Icefall) -> Order? {
  way = suggested_gaps(icefall)
  for gap, bridge in icefall.bridges {
    if not way.has(gap) { return Order { gap, job: :salvage } }
    if Outlook.of(bridge, icefall).countdown() is none { continue }
    job = [Job.reseat, Job.lash].first_where(job => would_last(Order { gap, job }, icefall))
    return Order { gap, job: job else :salvage }
  }

  Order { gap: try way.first_where(gap => not icefall.bridges.has(gap)), job: :lay }
}

fn would_last(order: Order, icefall: Icefall) -> Bool {
  (order.ladders_needed(icefall) <= icefall.carried + icefall.stored
      and Outlook.after(order, icefall)?.countdown() is none) catch _ {
    false
  }
}
