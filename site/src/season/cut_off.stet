// Finds the porters whom the route has left behind.
import ../ice/point { Point }
import ../ladders/icefall { Icefall }
import ../ladders/sag { Pack }
import ../porters/route { Link, Spot, length_along }
import ../porters/trail
import ../porters/walker { Walker }

// A block on which some porters are cut off. `at` is its middle, where they huddle.
pub data CutOff { key block: Int, at: Point, porters: Int }

// A porter is cut off when waiting on a block with no way up, though their pack has one from base
// camp.
fn is_cut_off(walker: Walker, icefall: Icefall) -> Bool {
  here = Spot { ground: walker.ground, point: walker.position(icefall) }
  walker.ground is :block(_)
    and walker.plan is :wait
    and has_way_up(trail.trailhead, walker.porter.pack, icefall)
    and not has_way_up(here, walker.porter.pack, icefall)
}

fn has_way_up(start: Spot, pack: Pack, icefall: Icefall) -> Bool {
  claim result == any way: List<Link> {
    trail.is_open_all_along(way, icefall, pack)
      and length_along(start, way, trail.high_camp) is not none
  }

  trail.way_over_ice(icefall, pack, start) is not none
}

// Every porter who is cut off has their block listed. No other block is, and each count is right.
pub spec fn lists_all(listed: [CutOff], walkers: [Walker], icefall: Icefall) -> Bool {
  stranded = walkers.filter(walker => is_cut_off(walker, icefall))
  stranded.all(walker => listed.any(it => walker.ground == :block(it.block)))
    and every it in listed {
      0 < it.porters and it.porters == stranded.count(walker => walker.ground == :block(it.block))
    }
}

pub fn find(walkers: [Walker], icefall: Icefall) -> List<CutOff> {
  claim lists_all(result, walkers, icefall)

  stranded = walkers.filter(walker => is_cut_off(walker, icefall))
  var found = List<CutOff>()
  for walker in stranded {
    :block(block) = walker.ground else panic("only a porter on a block is cut off")
    if found.any(it => it.block == block) { continue }
    found.push(CutOff {
      block,
      at: icefall.glacier.pose(block, icefall.tick).center,
      porters: stranded.count(other => other.ground == :block(block)),
    })
  }

  found
}
