import ../ice/calendar { season_hours }
import ../ice/flow
import ../ladders/icefall { ladder_count }
import ./order { Job, Order }
import ./outlook { Outlook }
import ./season { Season }

test "every glacier can be opened on its first day with the ladders that there are" (seed: u16) {
  set_time_limit(2m)
  icefall = Icefall(flow.generate(seed))
  gaps = suggest(icefall, open_sites(icefall))
  expect 2 <= gaps.sum(gap => Order { gap, job: :lay }.ladders_needed(icefall)) <= ladder_count
}

// A plain player, who mends what's flagged, salvages what's unused and lays what's suggested.
fn next_order(icefall: Icefall) -> Order? {
  way = suggest(icefall, open_sites(icefall))
  for gap, bridge in icefall.bridges {
    if not way.has(gap) { return Order { gap, job: :salvage } }
    if Outlook.of(bridge, icefall).countdown() is none { continue }
    job = [Job.reseat, Job.lash].first_where(job => would_last(Order { gap, job }, icefall))
    return Order { gap, job: job else :salvage }
  }

  Order { gap: try way.first_where(gap => not icefall.bridges.has(gap)), job: :lay }
}

fn would_last(order: Order, icefall: Icefall) -> Bool {
  (order.ladders_needed(icefall) <= icefall.carried + icefall.stored
      and Outlook.after(order, icefall)?.countdown() is none) catch _ {
    false
  }
}

// Plays a season, and checks the porters at every tick. Returns the loads that were delivered.
fn play(seed: Int, hours_at_work: Int) -> Int {
  var season = Season(flow.generate(seed))
  for hour in 0..season_hours {
    is_free = hour < hours_at_work and season.keeper.orders.is_empty()
    if is_free and next_order(season.icefall) is some(order) { season.give(order) }
    for _ in 0..ticks_per_hour {
      season.advance()
      check_porters(season)
    }
  }

  season.caravan.loads
}

// Every porter is accounted for, and none stands over a crevasse.
fn check_porters(season: Season) {
  (caravan, icefall) = (season.caravan, season.icefall)
  on_ladders = icefall.bridges.count((_, bridge) => bridge.is_occupied())
  expect caravan.arrivals
    == caravan.walkers.size + on_ladders + caravan.finished + caravan.turned_back
  for walker in caravan.walkers {
    if walker.ground is :block(block) {
      expect icefall.glacier.shape(block).depth_of(walker.local) > -0.01
    }
  }
}

test "a route that's kept up delivers far more than one that's laid and left" {
  set_time_limit(2m)
  seed = each(1..4)
  expect play(seed, season_hours) > max(2 * play(seed, 20), 100)
}
