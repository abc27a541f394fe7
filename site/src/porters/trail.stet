// Lists the links that are open to a porter.
import ../ice/glacier { Glacier }
import ../ice/outline { Outline }
import ../ice/point { Point }
import ../ice/valley
import ../ladders/icefall { Icefall }
import ../ladders/sag { Pack }
import ../ladders/seat { Ends }
import ../ladders/site { Gap }
import ./ground { Ground }
import ./route { Link, Spot, shortest_route }

pub const trailhead = Spot { ground: :moraine, point: valley.trailhead }
pub const high_camp = Spot { ground: :shelf, point: valley.high_camp }

// A block has to meet the moraine or the shelf along this many meters to be walked onto.
const narrowest_ramp = 1.0

pub fn open_links(icefall: Icefall, pack: Pack) -> List<Link> {
  // Every ladder that would hold this porter is open, and no other.
  claim every link in result {
    if link.ladder is some(gap) {
      icefall.bridges.get(gap) is some(bridge) and icefall.would_hold(bridge, pack)
    }
  }

  claim every gap, bridge in icefall.bridges {
    if icefall.would_hold(bridge, pack) {
      any link in result { link.ladder == gap }
    }
  }

  var links = ramps(icefall.glacier, icefall.tick)
  for gap, bridge in icefall.bridges {
    if not icefall.would_hold(bridge, pack) { continue }
    link = ladder_link(gap, bridge.seat.ends(icefall.glacier, icefall.tick))
    links.push(link)
    links.push(link.reversed())
  }

  links
}

pub fn ladder_link(gap: Gap, ends: Ends) -> Link {
  Link { from: landing(gap.first, ends.foot), to: landing(gap.second, ends.head), ladder: gap }
}

fn landing(block: Int, point: Point) -> Spot {
  Spot { ground: Ground.bank_at(point) else :block(block), point }
}

// A block that's partly under the moraine or the shelf is reached from it without a ladder.
pub fn ramps(glacier: Glacier, tick: Int) -> List<Link> {
  claim every link in result { link.ladder is none }

  var links = List<Link>()
  for block in glacier.exposed(tick) {
    outline = glacier.outline(block, tick)
    for (bank, y) in [(Ground.moraine, valley.moraine_edge), (Ground.shelf, valley.shelf_edge)] {
      point = ramp_at(outline, y) else continue
      link = Link { from: Spot { ground: bank, point }, to: Spot { ground: :block(block), point } }
      links.push(link)
      links.push(link.reversed())
    }
  }

  links
}

pub fn ramp_at(block: Outline, bank_edge: F64) -> Point? {
  (left, right) = try block.chord_at(bank_edge)
  if right - left < narrowest_ramp { none } else { Point((left + right) / 2.0, bank_edge) }
}

// The links of the shortest way from `start` to the high camp, in order.
pub fn way_up(links: [Link], start: Spot) -> List<Link>? {
  route = try shortest_route(links, start, high_camp)
  route.steps.map(step => links[step])
}

// The line that a porter with this pack would walk from the trailhead, if there's a way up.
pub fn trace_way(icefall: Icefall, pack: Pack) -> List<Point>? {
  way = try way_up(open_links(icefall, pack), trailhead)
  [trailhead.point] + way.flat_map(link => [link.from.point, link.to.point]) + [high_camp.point]
}
