// Lists the links that are open to a porter.
import ../ice/glacier { Glacier }
import ../ice/outline { Outline }
import ../ice/point { Point }
import ../ice/valley
import ../ladders/icefall { Icefall }
import ../ladders/sag { Pack }
import ../ladders/seat { Ends }
import ../ladders/site { Gap }
import ./ground { Ground }
import ./route { Link, Spot, are_among, is_among, length_along, lengths_agree, shortest_route }

pub const trailhead = Spot { ground: :moraine, point: valley.trailhead }
pub const high_camp = Spot { ground: :shelf, point: valley.high_camp }

// A block has to meet the moraine or the shelf along this many meters to be walked onto.
const narrowest_ramp = 1.0

// A link is open to a porter if it's a ramp or a ladder that would hold them, in either direction.
pub spec fn is_open(link: Link, icefall: Icefall, pack: Pack) -> Bool {
  back = Link { ..link, from: link.to, to: link.from }
  is_ramp_onto_block(link, icefall.glacier, icefall.tick)
    or is_ramp_onto_block(back, icefall.glacier, icefall.tick)
    or is_ladder_from_foot(link, icefall, pack)
    or is_ladder_from_foot(back, icefall, pack)
}

pub spec fn is_ramp_onto_block(link: Link, glacier: Glacier, tick: Int) -> Bool {
  (:moraine | :shelf, :block(block), none) =
    (link.from.ground, link.to.ground, link.ladder) else return false
  edge = if link.from.ground == :moraine { valley.moraine_edge } else { valley.shelf_edge }
  glacier.exposed(tick).has(block)
    and ramp_at(glacier.outline(block, tick), edge) is some(point)
    and identical(link.from.point, point)
    and identical(link.to.point, point)
}

pub spec fn is_ladder_from_foot(link: Link, icefall: Icefall, pack: Pack) -> Bool {
  gap = link.ladder else return false
  bridge = icefall.bridges.get(gap) else return false
  icefall.would_hold(bridge, pack)
    and is_landing(link.from, gap.first, bridge.seat.ends(icefall.glacier, icefall.tick).foot)
    and is_landing(link.to, gap.second, bridge.seat.ends(icefall.glacier, icefall.tick).head)
}

// A ladder's end is on its block, unless that part of the block is under a bank.
pub spec fn is_landing(spot: Spot, block: Int, end: Point) -> Bool {
  identical(spot.point, end) and match (end.y >= valley.moraine_edge, end.y <= valley.shelf_edge) {
    (true, _) => spot.ground == :moraine
    (false, true) => spot.ground == :shelf
    (false, false) => spot.ground is :block(under) and under == block
  }
}

pub fn open_links(icefall: Icefall, pack: Pack) -> List<Link> {
  claim every link in result { is_open(link, icefall, pack) }
  claim every link: Link {
    if is_open(link, icefall, pack) { is_among(link, result) }
  }

  var links = ramps(icefall.glacier, icefall.tick)
  for gap, bridge in icefall.bridges {
    invariant every link: Link {
      if is_ramp_onto_block(link, icefall.glacier, icefall.tick) { has_both_ways(links, link) }
    }

    invariant every link: Link {
      if is_ladder_from_foot(link, icefall, pack)
          and link.ladder is some(done)
          and not _rest.has(done) {
        has_both_ways(links, link)
      }
    }

    if not icefall.would_hold(bridge, pack) { continue }
    add_both_ways(edit links, ladder_link(gap, bridge.seat.ends(icefall.glacier, icefall.tick)))
  }

  links
}

pub spec fn has_both_ways(links: [Link], link: Link) -> Bool {
  is_among(link, links) and is_among(link.reversed(), links)
}

fn add_both_ways(edit links: List<Link>, link: Link) {
  claim identical(links, old links + [link, link.reversed()])
  claim has_both_ways(links, link)
  claim every other: Link {
    if has_both_ways(old links, other) { has_both_ways(links, other) }
  }

  links.push(link)
  links.push(link.reversed())
}

pub fn ladder_link(gap: Gap, ends: Ends) -> Link {
  Link { from: landing(gap.first, ends.foot), to: landing(gap.second, ends.head), ladder: gap }
}

fn landing(block: Int, point: Point) -> Spot {
  Spot { ground: Ground.bank_at(point) else :block(block), point }
}

// A block that's partly under the moraine or the shelf is reached from it without a ladder.
pub fn ramps(glacier: Glacier, tick: Int) -> List<Link> {
  claim every link in result {
    is_ramp_onto_block(link, glacier, tick) or is_ramp_onto_block(link.reversed(), glacier, tick)
  }

  claim every link: Link {
    if is_ramp_onto_block(link, glacier, tick) { has_both_ways(result, link) }
  }

  var links = List<Link>()
  blocks = glacier.exposed(tick)
  for at, block in blocks {
    invariant every ramp: Link {
      if is_ramp_onto_block(ramp, glacier, tick)
          and ramp.to.ground is :block(done)
          and blocks[..at].has(done) {
        has_both_ways(links, ramp)
      }
    }

    outline = glacier.outline(block, tick)
    for (bank, y) in [(Ground.moraine, valley.moraine_edge), (Ground.shelf, valley.shelf_edge)] {
      point = ramp_at(outline, y) else continue
      link = Link { from: Spot { ground: bank, point }, to: Spot { ground: :block(block), point } }
      add_both_ways(edit links, link)
    }
  }

  links
}

pub fn ramp_at(block: Outline, bank_edge: F64) -> Point? {
  (left, right) = try block.chord_at(bank_edge)
  if right - left < narrowest_ramp { none } else { Point((left + right) / 2.0, bank_edge) }
}

// The links of the shortest way from `start` to the high camp, in order.
pub fn way_up(links: [Link], start: Spot) -> List<Link>? {
  claim if result is some(way) {
    are_among(way, links) and length_along(start, way, high_camp) is not none
  }

  claim every other: List<Link> {
    if are_among(other, links) { is_as_short(result, other, start) }
  }

  steps = (try shortest_route(links, start, high_camp)).steps
  way = steps.map(step => links[step])
  proof lengths_agree(links, start, steps, way, high_camp)
  way
}

// If `other` leads from `start` to the high camp, then there's a way that does, and it's no longer.
pub spec fn is_as_short(way: List<Link>?, other: [Link], start: Spot) -> Bool {
  limit = length_along(start, other, high_camp) else return true
  way is some(found) and length_along(start, found, high_camp) is some(length) and length <= limit
}

pub fn way_over_ice(icefall: Icefall, pack: Pack, start: Spot) -> List<Link>? {
  // The way is open all along. No open way is shorter, and none is found only if there's none.
  claim if result is some(way) {
    is_open_all_along(way, icefall, pack) and length_along(start, way, high_camp) is not none
  }

  claim every other: List<Link> {
    if is_open_all_along(other, icefall, pack) { is_as_short(result, other, start) }
  }

  way_up(open_links(icefall, pack), start)
}

pub spec fn is_open_all_along(way: [Link], icefall: Icefall, pack: Pack) -> Bool {
  every link in way { is_open(link, icefall, pack) }
}

// The line that a porter with this pack would walk from the trailhead, if there's a way up.
pub fn trace_way(icefall: Icefall, pack: Pack) -> List<Point>? {
  way = try way_over_ice(icefall, pack, trailhead)
  [trailhead.point] + way.flat_map(link => [link.from.point, link.to.point]) + [high_camp.point]
}
