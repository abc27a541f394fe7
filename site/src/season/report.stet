// How things stand across the whole icefall. It takes too long to work out at every tick.
import ../ice/point { Point }
import ../ladders/icefall { Icefall }
import ../ladders/sag { Pack }
import ../ladders/site { Gap, Site }
import ../porters/route { Link }
import ../porters/trail
import ./base_camp { BaseCamp }
import ./cut_off { CutOff }
import ./order { Order }
import ./outlook { Outlook, hours_of_warning, hours_until_break }
import ./scout { Suggestion }
import ./season { Season }

// `is_used` says whether the bridge is on the way up from base camp, for any pack, or would be but
// for a gale, or is on the scout's line.
pub type Standing = open(is_suggested: Bool) | bridged(outlook: Outlook, is_used: Bool)

pub data Marker { key gap: Gap, at: Point, standing: Standing }

// What a ladder's flag says is to be done with it.
pub type Work = wanted(Order) | being_collected

// The place where the route's last block will soon break away from the shelf.
pub data Break { at: Point, hours: Int }

// The markers keep one order, roughly from the bottom up. `way` is the line that light porters
// take, and is empty if there's none. `is_shut_by_gale` says whether some pack has no way up, and
// would have one but for a gale.
pub data Report {
  markers: List<Marker>,
  open_to: List<Pack>,
  is_shut_by_gale: Bool,
  way: List<Point>,
  coming_break: Break?,
  cut_off: List<CutOff>,
  suggestion: Suggestion,
}

pub fn Report.of(season: Season) -> Report {
  // A player can only act through a marker, so every ladder and every order has one.
  claim every gap, _ in season.icefall.bridges { is_marked(gap, result.markers) }
  claim every order in season.keeper.orders { is_marked(order.gap, result.markers) }
  claim cut_off.lists_all(result.cut_off, season.caravan.walkers, season.icefall)

  icefall = season.icefall
  ways = ways_up(icefall)
  calm_ways = if icefall.is_gale_forecast() { ways_up(icefall.without_gales()) } else { [] }
  links = (ways + calm_ways).flat_map(way => copy way else [])
  sites = scout.open_sites(icefall)
  suggestion = scout.suggest(icefall, sites)
  used = links.filter_map(link => link.ladder) + suggestion.hops().filter_map(hop => hop.gap)
  dots = site_markers(sites, suggestion.orders())
  Report {
    markers: markers_of(icefall, season.keeper.orders, used, dots),
    open_to: Pack.all.filter(pack => ways[Int(pack)] is not none),
    is_shut_by_gale: calm_ways.count(way => way is not none) > ways.count(way => way is not none),
    way: trail.trace_way(icefall, :light) else [],
    coming_break: links.filter_map(link => break_at(link, icefall)).min_by(it => it.hours),
    cut_off: cut_off.find(season.caravan.walkers, icefall),
    suggestion,
  }
}

// "Being collected" takes the place of the scout's word.
pub fn Report.work_for(self, marker: Marker, base_camp: BaseCamp) -> Work? {
  if marker.standing is :open(_) { return none }
  if base_camp.is_collecting(marker.gap) { return :being_collected }
  :wanted(try @suggestion.orders().first_where(order => order.gap == marker.gap))
}

// What the ladders' flags ask for.
pub fn Report.flagged(self, base_camp: BaseCamp) -> List<Order> {
  claim every order in result {
    @suggestion.orders().has(order) and not base_camp.is_collecting(order.gap)
  }

  @markers.filter_map(marker => {
    if @work_for(marker, base_camp) is some(:wanted(order)) { some(order) } else { none }
  })
}

fn ways_up(icefall: Icefall) -> List<List<Link>?> {
  Pack.all.map(pack => trail.way_over_ice(icefall, pack, trail.trailhead))
}

pub fn is_marked(gap: Gap, markers: [Marker]) -> Bool { markers.any(marker => marker.gap == gap) }

fn markers_of(icefall: Icefall, orders: [Order], used: [Gap], dots: [Marker]) -> List<Marker> {
  claim every gap, _ in icefall.bridges { is_marked(gap, result) }
  claim every order in orders { is_marked(order.gap, result) }

  var markers = bridge_markers(icefall, used) + dots

  // A gap may stop being worth offering while its order waits.
  for order in orders {
    if is_marked(order.gap, markers) { continue }
    site = Site(icefall.glacier, order.gap, icefall.tick)
    markers.push(Marker { gap: order.gap, at: site.middle(), standing: :open(false) })
  }

  markers.sorted_by(marker => (marker.gap.first, marker.gap.second))
}

fn site_markers(sites: [Site], suggested: [Order]) -> List<Marker> {
  sites.map(site => Marker {
    gap: site.gap,
    at: site.middle(),
    standing: :open(suggested.any(order => order.gap == site.gap)),
  })
}

fn bridge_markers(icefall: Icefall, used: [Gap]) -> List<Marker> {
  icefall.bridges.map((gap, bridge) => Marker {
    gap,
    at: bridge.seat.ends(icefall.glacier, icefall.tick).middle(),
    standing: :bridged(Outlook.of(bridge, icefall), used.has(gap)),
  })
}

fn break_at(link: Link, icefall: Icefall) -> Break? {
  hours = try hours_until_break(link, icefall)
  if hours < hours_of_warning { Break { at: link.to.point, hours } } else { none }
}
