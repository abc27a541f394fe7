// Finds the places where a ladder could cross a crevasse.
import ../ice/glacier { Glacier }
import ../ice/outline { Outline }
import ../ice/point { Point }
import ../ice/valley

// A ladder is only laid if each end is at least this many meters from the edge of its block.
const least_foothold = 0.25

// Lashing two ladders together uses up a meter, where they overlap.
pub table Rig | ladders: Int | length: F64 | ticks_to_cross: Int {
  single      | 1            | 4.0         | 40
  lashed      | 2            | 7.0         | 64
}

// The crevasse between two blocks. A ladder's foot is staked to the first.
pub data Gap { first: Int, second: Int }

// Where a gap is crossed: from `near` on the lip of its first block, to `far` on its second.
pub data Site { key gap: Gap, near: Point, far: Point }

pub fn Site.new(glacier: Glacier, gap: Gap, tick: Int) -> Site {
  (first, second) = (glacier.outline(gap.first, tick), glacier.outline(gap.second, tick))
  (from, to) = (glacier.pose(gap.first, tick).center, glacier.pose(gap.second, tick).center)
  var near = from.mix(to, first.distance_out(from, to - from))
  var far = near.mix(to.mix(from, second.distance_out(to, from - to)), 0.5)

  // The crossing starts on the line between the centers. Each round moves it a little toward the
  // narrow end of the crevasse. Going all the way would put it on a corner, where a ladder has no
  // room.
  for _ in 0..2 {
    near = first.nearest_edge_point(far)
    far = second.nearest_edge_point(near)
  }

  Site { gap, near, far }
}

pub fn Site.middle(self) -> Point { @near.mix(@far, 0.5) }
pub fn Site.width(self) -> F64 { @near.distance_to(@far) }

// Where the foot and the head of a ladder would be, if it were centered here.
pub fn Site.ends(self, rig: Rig) -> (Point, Point) {
  half = (@far - @near).unit() * (rig.length / 2.0)
  (@middle() - half, @middle() + half)
}

pub fn Site.fits(self, rig: Rig, glacier: Glacier, tick: Int) -> Bool {
  (foot, head) = @ends(rig)
  valley.shelf_edge < @middle().y < valley.moraine_edge
    and glacier.outline(@gap.first, tick).depth_of(foot) >= least_foothold
    and glacier.outline(@gap.second, tick).depth_of(head) >= least_foothold
}

pub fn Site.shortest_rig(self, glacier: Glacier, tick: Int) -> Rig? {
  Rig.all.first_where(rig => @fits(rig, glacier, tick))
}

// Every site that a ladder, or two lashed together, could cross now.
pub fn survey(glacier: Glacier, tick: Int) -> List<Site> {
  // Half of a ladder may lie beyond the edge of a bank, on a block that's wholly under it.
  reach = Rig.lashed.length / 2.0
  blocks = glacier.blocks_between(valley.shelf_edge - reach, valley.moraine_edge + reach, tick)
  outlines = blocks.map(block => glacier.outline(block, tick))
  var sites = List<Site>()
  for later, second in blocks {
    for earlier, first in blocks[..later] {
      if outlines[earlier].clearance(outlines[later]).width > Rig.lashed.length { continue }
      site = Site(glacier, Gap { first, second }, tick)
      if site.shortest_rig(glacier, tick) is not none and site.is_clear_of(outlines) {
        sites.push(site)
      }
    }
  }

  sites
}

// A site that passes close by a third block would cross that block, or another ladder.
fn Site.is_clear_of(self, blocks: [Outline]) -> Bool {
  middle = @middle()
  blocks.count(block => block.nearest_edge_point(middle).distance_to(middle) < @width() / 2.0 + 0.1)
    <= 2
}
