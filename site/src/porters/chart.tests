// A slow, plain model of the ways up, written from the rules in README.md. It reads the blocks'
// outlines, the ladders' stakes and the storms' hours, and shares none of the game's code for
// spans, sag, weather, links or routes. Lengths are in meters, and aren't rounded.
import ../ice/point { Point }
import ../ice/weather { Kind }
import ../ladders/bridge { Bridge }
import ../ladders/icefall { Icefall }
import ../ladders/sag { Pack }
import ./ground { Ground }
import ./route { Link, Spot }

const moraine_edge = 50.0
const shelf_edge = 8.0
pub const camp = Point(30.0, 4.2)

// `to_camp` is the length of the shortest way up that begins with the link.
type Passage { link: Link, to_camp: F64 }

// The links from which a porter with some pack can reach the high camp.
pub type Chart { passages: List<Passage> }

// This is Dijkstra's method, working down from the camp.
pub fn Chart.new(icefall: Icefall, pack: Pack) -> Chart {
  var chart = Chart { passages: [] }, uncharted = ramps(icefall) + ladders(icefall, pack)
  loop {
    candidates = uncharted.filter_map(link => {
      rest = try chart.shortest_from(link.to)
      some(Passage { link, to_camp: link.from.point.distance_to(link.to.point) + rest })
    })

    nearest = candidates.min_by(it => it.to_camp) else return chart
    uncharted.retain(link => link != nearest.link)
    chart.passages.push(nearest)
  }
}

// Returns none if there's no way up.
pub fn Chart.shortest_from(self, spot: Spot) -> F64? {
  if spot.ground == :shelf { return spot.point.distance_to(camp) }
  @passages.filter_map(passage => passage.length_from(spot)).min()
}

// Returns none if the link isn't there, isn't open, starts on other ground or leads nowhere.
pub fn Chart.shortest_by(self, spot: Spot, link: Link) -> F64? {
  passage = try @passages.first_where(
    it => it.link.ladder == link.ladder
      and are_same(it.link.from, link.from)
      and are_same(it.link.to, link.to)
  )
  passage.length_from(spot)
}

fn Passage.length_from(self, spot: Spot) -> F64? {
  if spot.ground != @link.from.ground { return none }
  spot.point.distance_to(@link.from.point) + @to_camp
}

pub fn are_same(a: Spot, b: Spot) -> Bool {
  a.ground == b.ground and a.point.distance_to(b.point) < 1e-6
}

pub fn both_ways(link: Link) -> List<Link> { [link, Link { ..link, from: link.to, to: link.from }] }

pub fn ramps(icefall: Icefall) -> List<Link> {
  var links = List<Link>()
  for block in icefall.glacier.exposed(icefall.tick) {
    corners = icefall.glacier.outline(block, icefall.tick).corners
    for (bank, y) in [(Ground.moraine, moraine_edge), (Ground.shelf, shelf_edge)] {
      [one, other] = lips(corners, Point(-100.0, y), Point(200.0, y)) else continue
      if one.distance_to(other) < 1.0 { continue }
      point = (one + other) / 2.0
      links += both_ways(Link {
        from: Spot { ground: bank, point },
        to: Spot { ground: :block(block), point },
      })
    }
  }

  links
}

fn ladders(icefall: Icefall, pack: Pack) -> List<Link> {
  open = icefall.bridges.values().filter(bridge => bears_all_the_way(bridge, pack, icefall))
  open.flat_map(bridge => both_ways(foot_to_head(bridge, icefall, icefall.tick)))
}

pub fn foot_to_head(bridge: Bridge, icefall: Icefall, tick: Int) -> Link {
  gap = bridge.seat.gap
  foot = icefall.glacier.pose(gap.first, tick).to_map(bridge.seat.foot)
  aim = icefall.glacier.pose(gap.second, tick).to_map(bridge.seat.aim)
  length = if bridge.seat.rig == :single { 4.0 } else { 7.0 }
  head = foot + (aim - foot) * (length / foot.distance_to(aim))
  Link { from: spot_on(gap.first, foot), to: spot_on(gap.second, head), ladder: gap }
}

fn spot_on(block: Int, point: Point) -> Spot {
  if point.y >= moraine_edge { return Spot { ground: :moraine, point } }
  Spot { ground: if point.y <= shelf_edge { :shelf } else { :block(block) }, point }
}

pub fn is_stormy(kind: Kind, icefall: Icefall, tick: Int) -> Bool {
  icefall.weather.storms.any(storm => storm.kind == kind and 0 <= tick / 40 - storm.hour < 12)
}

// The kilograms that settle on each ladder at this very tick.
pub fn snow_at(tick: Int, icefall: Icefall) -> Int {
  if tick % 40 == 0 and is_stormy(:snowfall, icefall, tick - 1) { 15 } else { 0 }
}

pub fn bears_all_the_way(
  bridge: Bridge,
  pack: Pack,
  icefall: Icefall,
  heeds_gales: Bool = true,
) -> Bool {
  bears_for(if bridge.seat.rig == :single { 40 } else { 64 }, bridge, pack, icefall, heeds_gales)
}

pub fn bears_for(
  ticks: Int,
  bridge: Bridge,
  pack: Pack,
  icefall: Icefall,
  heeds_gales: Bool,
) -> Bool {
  if bridge.loose_since is not none { return false }
  var kilograms = [70.0, 95.0, 120.0][Int(pack)] + F64(bridge.snow)
  for ahead in 0..ticks {
    if ahead > 0 { kilograms += F64(snow_at(icefall.tick + ahead, icefall)) }
    is_gale = heeds_gales and is_stormy(:gale, icefall, icefall.tick + ahead)
    limit = if is_gale and bridge.seat.rig == :single { 150.0 } else { 300.0 }
    span = span_of(bridge, icefall, icefall.tick + ahead) else return false

    // A span is measured in whole centimeters, and sag in whole millimeters.
    centimeters = (span * 100.0).round()
    sag = (kilograms * centimeters * centimeters / 80_000.0).floor()
    if F64(bridge.slack) + sag > limit { return false }
  }

  true
}

// Returns none unless the ladder rests on ice at both ends, and is clear of the rubble at one.
fn span_of(bridge: Bridge, icefall: Icefall, tick: Int) -> F64? {
  Link { from, to, .. } = foot_to_head(bridge, icefall, tick)
  if from.ground == :moraine and to.ground == :moraine { return none }

  // An end is on its block if the ladder passes over just one of that block's lips.
  lips_under = [bridge.seat.gap.first, bridge.seat.gap.second].map(
    block => lips(icefall.glacier.outline(block, tick).corners, from.point, to.point)
  )
  [[near], [far]] = lips_under else return none
  near.distance_to(far)
}

// Where the straight line from `start` to `end` passes over the edges of a block.
fn lips(corners: [Point], start: Point, end: Point) -> List<Point> {
  var found = List<Point>()
  for index, corner in corners {
    next = corners[(index + 1) % corners.size]
    if (side(start, end, corner) > 0.0) == (side(start, end, next) > 0.0) { continue }
    (before, after) = (side(corner, next, start), side(corner, next, end))
    if (before > 0.0) != (after > 0.0) { found.push(start.mix(end, before / (before - after))) }
  }

  found
}

// This is positive on one side of the line through `a` and `b`, and grows with the distance from
// it.
fn side(a: Point, b: Point, point: Point) -> F64 {
  (b.x - a.x) * (point.y - a.y) - (b.y - a.y) * (point.x - a.x)
}
