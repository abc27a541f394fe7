// Plays whole seasons on generated glaciers, and holds every tick to the rules in README.md.
import random
import ../ice/calendar { ticks_per_hour }
import ../ice/weather { Climate }
import ../ladders/bridge { Bridge }
import ../ladders/icefall { Icefall }
import ../ladders/sag { Pack }
import ../ladders/site { Gap }
import ../porters/chart { Chart, bears_for, is_stormy, snow_at }
import ../porters/route { Spot }
import ../porters/walker { Walker }
import ./order { Order }
import ./players { Script, new_season }
import ./requests { Outcome, Requests }
import ./roster { Roster, check_stride }
import ./season { Mishap, Season }

// The game measures each leg of a route in whole centimeters, so it can't tell apart two routes
// that are within this many meters.
const rounding = 0.1

// What has to come up for the checks to have been put to use. Those from `waited_out_gale` on
// need wild weather.
type Incident =
  | order_dropped
  | ladder_lost
  | keeper_held_up
  | walked_on_shelf
  | stranded
  | too_heavy
  | crossed_from_head
  | waited_out_gale
  | crossed_in_gale
  | swept_in_gale
  | swept_under_porter

// `charts` has one for each pack, from the last time that the porters had to choose.
pub type Referee {
  charts: List<Chart>,
  roster: Roster = Roster(),
  requests: Requests = Requests(),
  incidents: Set<Incident> = Set(),
}

pub fn Referee.new(script: Script) -> Referee {
  Referee { charts: charts_of(new_season(script.glacier, script.climate).icefall) }
}

fn charts_of(icefall: Icefall) -> List<Chart> { Pack.all.map(pack => Chart(icefall, pack)) }

// Runs one tick of the season, and checks it.
pub fn Referee.advance(edit self, edit season: Season) {
  before = copy season.icefall
  walkers_before = copy season.caravan.walkers
  is_gale = is_stormy(:gale, before, before.tick + 1)
  first_order = copy season.keeper.orders.first_where(order => order.job == :sweep or not is_gale)
  collected = @requests.due_next(season)
  mishaps = season.advance()
  check_ladders(before, season.icefall, first_order, collected)
  @requests.check(before, collected, season, mishaps)
  check_weather(before, season.icefall, first_order)
  @roster.check(season)
  for walker in season.caravan.walkers { check_footing(walker, season.icefall) }
  @check_choices(before, walkers_before, season)
  @note_incidents(before, season, mishaps)
}

fn Referee.note_incidents(edit self, before: Icefall, season: Season, mishaps: [Mishap]) {
  (bridges, is_gale) = (season.icefall.bridges.values(), season.icefall.is_in_gale())
  swept = bridges.filter(it => it.snow < (before.bridges.get(it.seat.gap)?.snow else 0))
  walkers = season.caravan.walkers
  for incident in Incident.all {
    has_happened = match incident {
      :order_dropped => mishaps.any(mishap => mishap is :gave_up(_))
      :ladder_lost => mishaps.any(mishap => mishap is :lost(_))
      :keeper_held_up => season.keeper.activity == :waiting_for_porter
      :walked_on_shelf => walkers.any(walker => walker.ground == :shelf)
      :stranded => walkers.any(walker => walker.plan == :wait and walker.ground is :block(_))
      :too_heavy => walkers.any(
        walker => walker.plan == :wait
          and walkers.any(other => other.ground == walker.ground and other.plan != :wait)
      )
      :crossed_from_head =>
        season.icefall.bridges.any((_, it) => it.crossing?.is_from_foot == false)
      :waited_out_gale => season.keeper.activity == :waiting_out_gale
      :crossed_in_gale => is_gale and bridges.any(it => it.is_occupied())
      :swept_in_gale => is_gale and not swept.is_empty()
      :swept_under_porter =>
        swept.any(it => it.crossing?.starts is some(start) and start < season.icefall.tick)
    }

    if has_happened { @incidents.add(incident) }
  }
}

// A ladder is only moved as the keeper's first order says, or by a collection that's due, and never
// from under a porter. Otherwise it lies there until it has been loose for 16 hours. In a gale,
// only a sweep counts as an order.
fn check_ladders(before: Icefall, after: Icefall, order: Order?, collected: [Gap]) {
  var fallen = 0
  for gap, bridge in before.bridges {
    now = after.bridges.get(gap)
    if bridge.crossing is some(crossing) and after.tick < crossing.ends {
      expect now is some(it) and it == Bridge { ..bridge, snow: it.snow }
    } else if bridge.loose_since == after.tick - 16 * ticks_per_hour {
      fallen += bridge.ladders()
      expect now is none
    } else if collected.has(gap) {
      expect now is none
    } else if now is none {
      expect order == Order { gap, job: :salvage }
    } else if now?.seat.rig != bridge.seat.rig {
      expect order == Order { gap, job: :lash } and now?.seat.rig == :lashed
    } else if now?.seat != bridge.seat {
      expect order?.gap == gap and order?.job is some(:reseat | :lash)
    }
  }

  expect after.lost == before.lost + fallen
  for gap, _ in after.bridges {
    expect before.bridges.has(gap) or order == Order { gap, job: :lay }
  }
}

// Nobody is on a ladder that sags past its limit. Snow settles on the hour, and only goes by an
// order for that ladder.
fn check_weather(before: Icefall, after: Icefall, order: Order?) {
  for gap, bridge in after.bridges {
    if bridge.crossing is some(crossing) {
      expect bears_for(1, bridge, crossing.porter.pack, after, true)
    }

    earlier = before.bridges.get(gap)
    if earlier is some(was) and was.seat == bridge.seat {
      expect bridge.slack >= was.slack
      expect bridge.snow == was.snow + snow_at(after.tick, after)
        or (bridge.snow == 0 and order == Order { gap, job: :sweep })
    } else {
      expect bridge.snow == 0
    }
  }
}

// Porters choose whenever a ladder is moved, stretched or swept, every quarter of an hour, and as
// they reach new ground. In between, they keep to their choice.
fn Referee.check_choices(edit self, before: Icefall, walkers_before: [Walker], season: Season) {
  icefall = season.icefall
  must_choose = icefall.tick % (ticks_per_hour / 4) == 0 or have_ladders_changed(before, icefall)
  if must_choose { @charts = charts_of(icefall) }
  for walker in season.caravan.walkers {
    earlier =
      walkers_before.first_where(it => it.porter == walker.porter and it.ground == walker.ground)
    if must_choose or earlier is none {
      check_choice(walker, @charts[Int(walker.porter.pack)], icefall)
    } else {
      expect earlier?.plan == walker.plan
    }

    if earlier is some(was) { check_stride(was, walker, season) }
  }
}

fn have_ladders_changed(before: Icefall, after: Icefall) -> Bool {
  before.bridges.size != after.bridges.size
    or before.bridges.any(
      (gap, bridge) => after.bridges.get(gap)?.seat != bridge.seat
        or after.bridges.get(gap)?.slack != bridge.slack
        or after.bridges.get(gap)?.snow != bridge.snow
    )
}

// A porter takes the shortest way that will hold them, or else waits.
fn check_choice(walker: Walker, ways: Chart, icefall: Icefall) {
  here = Spot { ground: walker.ground, point: walker.position(icefall) }
  match walker.plan {
    :wait => expect ways.shortest_from(here) is none
    :deliver => expect walker.ground == :shelf
    :cross(link) => expect ways.shortest_by(here, link) is some(chosen)
      and ways.shortest_from(here) is some(shortest)
      and chosen <= shortest + rounding
  }
}

// Nobody stands over a crevasse.
fn check_footing(walker: Walker, icefall: Icefall) {
  at = walker.position(icefall)
  match walker.ground {
    :block(block) => expect icefall.glacier.shape(block).depth_of(walker.local) > -0.01
    :moraine => expect 0.0 < at.x < 60.0 and 50.0 <= at.y <= 63.0
    :shelf => expect 0.0 < at.x < 60.0 and 0.0 < at.y <= 8.0
  }
}

fn erratic_season(seed: Int, climate: Climate) -> ignorable Set<Incident> {
  script = Script { glacier: seed, climate, player: :erratic }
  var referee = Referee(script)
  script.play_by((edit season) => referee.advance(edit season))
  referee.incidents
}

// A season takes some seconds, so the seeds are listed and not generated.
test "the rules hold all season, whatever the player orders or cancels" {
  set_time_limit(5m)
  erratic_season(each(1..=8), :fair)
}

test "the rules hold in a season that has every kind of fair-weather incident" {
  set_time_limit(5m)
  expect erratic_season(9, :fair) == Set.of(Incident.all[..Int(Incident.waited_out_gale)])
}

test "the rules hold through storms, and each of the weather's incidents comes up" {
  set_time_limit(5m)
  incidents = [1, 2, 3, 4, 5, 6].map(seed => erratic_season(seed, :wild))
  for incident in Incident.all { expect incidents.any(seen => seen.has(incident)) }
}

fn ordered_gaps(season: Season) -> List<Gap> {
  season.keeper.orders.map(order => order.gap) + season.base_camp.asked_at.keys()
}

// The player follows the scout, and meanwhile asks for collections and cancels them at random.
fn collecting_season(seed: Int, climate: Climate) -> Set<Outcome> {
  script = Script { glacier: seed, climate, player: :follower }
  var referee = Referee(script), rng = random.new(seed)
  script.play_by((edit season) => {
    if rng.chance(0.01) and rng.choice(season.icefall.bridges.keys()) is some(gap) {
      referee.requests.ask(gap, edit season)
    } else if rng.chance(0.002) and rng.choice(ordered_gaps(season)) is some(gap) {
      referee.requests.cancel(gap, edit season)
    }

    referee.advance(edit season)
  })

  referee.requests.outcomes
}

test "the rules hold while base camp collects, and a request ends in each way that it can" {
  set_time_limit(5m)
  seen = [(1, Climate.fair), (2, :fair), (3, :wild), (4, :wild), (5, :wild), (6, :wild)].map(
    ((seed, climate)) => collecting_season(seed, climate)
  )
  expect Outcome.all.filter(outcome => not seen.any(it => it.has(outcome))) == []
}
