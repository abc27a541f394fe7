// Suggests where to lay ladders.
import graph
import ../ice/calendar { hours_per_day, ticks_per_hour }
import ../ladders/bridge { Bridge }
import ../ladders/icefall { Icefall }
import ../ladders/seat { Seat }
import ../ladders/site { Gap, Site, survey }
import ../porters/ground { Ground }
import ../porters/route { Link }
import ../porters/trail
import ./outlook { hours_until_break }

// `gap` is none for a hop that needs no ladder.
type Hop { from: Ground, to: Ground, cost: u32, gap: Gap? }

// The gaps that have no bridge, and where one would bear at least a light porter.
pub fn open_sites(icefall: Icefall) -> List<Site> {
  (glacier, tick) = (icefall.glacier, icefall.tick)
  survey(glacier, tick).filter(site => {
    not icefall.bridges.has(site.gap)
      and seat_at(site, icefall) is some(seat)
      and Bridge { seat }.holds(:light, glacier, tick)
  })
}

// The gaps along a good way up, from the lowest, whether or not they're bridged yet. It prefers few
// and narrow ones, but looks only a day ahead, so a player can do better.
pub fn suggest(icefall: Icefall, sites: [Site]) -> List<Gap> {
  hops = hops_of(icefall, sites)
  var nodes = Map<Ground, Bool>()
  (start, goal) = (nodes.position_or_insert(:moraine, true), nodes.position_or_insert(:shelf, true))
  edges = hops.map(
    hop => (nodes.position_or_insert(hop.from, true), nodes.position_or_insert(hop.to, true))
  )
  network = graph.Network.from_edges(nodes.size, edges) else panic("every edge joins two nodes")
  path = network.shortest_path(start, goal, hops.map(hop => hop.cost)) else return []
  path.edges.filter_map(edge => hops[edge].gap)
}

fn hops_of(icefall: Icefall, sites: [Site]) -> List<Hop> {
  var hops = trail.open_links(icefall, :light).map(link => Hop(link, 1, icefall))
  for site in sites {
    seat = seat_at(site, icefall) else panic("an open site has a seat")
    link = trail.ladder_link(site.gap, seat.ends(icefall.glacier, icefall.tick))
    cost = cost_of(site, seat, icefall)
    hops += [Hop(link, cost, icefall), Hop(link.reversed(), cost, icefall)]
  }

  hops
}

fn Hop.new(link: Link, cost: u32, icefall: Icefall) -> Hop {
  is_fleeting = hours_until_break(link, icefall) is some(hours) and hours < hours_per_day
  Hop {
    from: link.from.ground,
    to: link.to.ground,
    cost: if is_fleeting { cost + 400 } else { cost },
    gap: link.ladder,
  }
}

fn cost_of(site: Site, seat: Seat, icefall: Icefall) -> u32 {
  tomorrow = icefall.tick + hours_per_day * ticks_per_hour
  is_fleeting = seat.span(icefall.glacier, tomorrow) is none
  cost = 100.0 + 8.0 * site.width() * site.width() + (if is_fleeting { 250.0 } else { 0.0 })
  u32(cost.to_int_clamped(0, 1000))
}

fn seat_at(site: Site, icefall: Icefall) -> Seat? {
  rig = try site.shortest_rig(icefall.glacier, icefall.tick)
  Seat.fit(icefall.glacier, site.gap, rig, icefall.tick)
}
