// Suggests where to lay ladders, and which to sweep, reseat, lash or salvage. It counts snow, and
// leaves gales to the player.
import ../ice/calendar { hours_per_day, ticks_per_hour }
import ../ladders/bridge { Bridge }
import ../ladders/icefall { Icefall, ladder_count }
import ../ladders/sag { Pack }
import ../ladders/seat { Seat }
import ../ladders/site { Gap, Site, survey }
import ../porters/route { Link }
import ../porters/trail
import ./line { Hop, bears, bears_at_least, best_line, is_line, line_for }
import ./order { Job, Order, bridge_after }
import ./outlook { hours_of_warning, hours_until_break }

// A line comes with the orders that would make it.
pub type Suggestion = line(hops: List<Hop>, orders: List<Order>) | too_few_ladders | no_line

pub fn Suggestion.hops(self) -> List<Hop> {
  if self is :line(hops, _) { hops } else { [] }
}

pub fn Suggestion.orders(self) -> List<Order> {
  if self is :line(_, orders) { orders } else { [] }
}

// The gaps that have no bridge, and where one would bear at least a light porter.
pub fn open_sites(icefall: Icefall) -> List<Site> {
  calm = icefall.without_gales()
  survey(icefall.glacier, icefall.tick).filter(site => {
    not icefall.bridges.has(site.gap)
      and seat_at(site, icefall) is some(seat)
      and calm.holds_now(Bridge { seat }, :light)
  })
}

// A line up that the ladders which are left can make. It bears the heaviest pack that any such line
// does. After that it prefers few new ladders and narrow gaps, but looks only a day ahead, so a
// player can do better.
pub fn suggest(icefall: Icefall, sites: [Site]) -> Suggestion {
  spec windless = icefall.without_gales()
  spec choices = hops_of(windless, sites)

  // Its line never takes more ladders than are left, and bears at least light packs.
  claim if result is :line(line, _) {
    is_line(line, choices, ladder_count - icefall.lost) and bears_at_least(line, :light, windless)
  }

  // If any line within reach bears a pack, there's a suggestion, and it bears that pack.
  claim every other: List<Hop> {
    every pack: Pack {
      if is_line(other, choices, ladder_count - icefall.lost) and bears(other, pack, windless) {
        result is :line(line, _) and bears_at_least(line, pack, windless)
      }
    }
  }

  // With no suggestion, it blames the ice just when no number of ladders would do.
  claim result is :line(_, _)
    or (result is :too_few_ladders) == any other: List<Hop> {
      is_line(other, choices, Int.max_value()) and bears(other, :light, windless)
    }

  calm = icefall.without_gales()
  hops = hops_of(calm, sites)
  if best_line(hops, ladder_count - icefall.lost, calm) is some(line) {
    return :line(line, orders_for(line, calm))
  }

  if line_for(:light, hops, Int.max_value(), calm) is none { :no_line } else { :too_few_ladders }
}

// If the line needs more ladders than are spare, those that it doesn't use are salvaged first.
fn orders_for(line: [Hop], icefall: Icefall) -> List<Order> {
  jobs = line.filter_map(hop => some(Order { gap: try hop.gap, job: try hop.job }))
  unused = icefall.bridges.keys().filter(gap => line.all(hop => hop.gap != gap))
  left = ladder_count - icefall.lost
  if line.sum(hop => hop.ladders) + unused.sum(gap => icefall.bridges[gap].ladders()) <= left {
    return jobs
  }

  unused.map(gap => Order { gap, job: :salvage }) + jobs
}

fn hops_of(icefall: Icefall, sites: [Site]) -> List<Hop> {
  var hops = trail.ramps(icefall.glacier, icefall.tick).map(link => Hop {
    from: link.from.ground,
    to: link.to.ground,
    cost: 1 + cost_of_break(link, none, icefall),
  })

  for site in sites { hops += hops_over(site.gap, :lay, icefall) }
  for gap, bridge in icefall.bridges {
    hops += hops_over(gap, none, icefall) + hops_over(gap, :reseat, icefall)
    if bridge.snow > 0 { hops += hops_over(gap, :sweep, icefall) }
    if bridge.seat.rig == :single { hops += hops_over(gap, :lash, icefall) }
  }

  hops
}

// Both ways over a gap once the job is done, or with no job as it is, if it would hold anyone now.
fn hops_over(gap: Gap, job: Job?, icefall: Icefall) -> List<Hop> {
  bridge = bridge_after(job, gap, icefall) else return []
  heaviest_now = Pack.all.last_where(pack => icefall.holds_now(bridge, pack)) else return []
  cost = cost_of(job, bridge.seat, icefall)
  forward = trail.ladder_link(gap, bridge.seat.ends(icefall.glacier, icefall.tick))
  [forward, forward.reversed()].map(link => Hop {
    from: link.from.ground,
    to: link.to.ground,
    gap,
    job,
    ladders: bridge.ladders(),
    heaviest_now,
    cost: cost + cost_of_break(link, job, icefall),
  })
}

// Mending a ladder costs less than any new one, and sweeping it less than lifting it.
fn cost_of(job: Job?, seat: Seat, icefall: Icefall) -> Size {
  work = match job {
    none => 1
    some(:sweep) => 10
    some(:reseat) => 20
    some(:lash) => 50
    some(:lay) => {
      width = Site(icefall.glacier, seat.gap, icefall.tick).width()
      (100.0 + 8.0 * width * width).to_int_clamped(0, 1000)
    }
    some(:salvage) => panic("a salvage leaves nothing to cross")
  }

  // A new ladder should last a day. One that's laid is good until its countdown starts.
  hours = if job == :lay { hours_per_day } else { hours_of_warning }
  is_fleeting = seat.span(icefall.glacier, icefall.tick + hours * ticks_per_hour) is none
  if is_fleeting { work + 250 } else { work }
}

fn cost_of_break(link: Link, job: Job?, icefall: Icefall) -> Size {
  is_fleeting = hours_until_break(link, icefall, job: job) is some(hours) and hours < hours_per_day
  if is_fleeting { 400 } else { 0 }
}

fn seat_at(site: Site, icefall: Icefall) -> Seat? {
  rig = try site.shortest_rig(icefall.glacier, icefall.tick)
  Seat.fit(icefall.glacier, site.gap, rig, icefall.tick)
}
