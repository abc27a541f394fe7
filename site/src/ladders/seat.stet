// How a ladder lies on the moving ice. Its foot is staked to one block, and it's roped to point at
// a stake in the other. So as the crevasse opens, its head is dragged back toward the lip.
import ../ice/glacier { Glacier }
import ../ice/point { Point }
import ../ice/valley
import ./site { Gap, Rig, Site }

// The centimeters of a ladder that have no ice under them.
pub type Span = Int where 0 <= it <= 700

// `foot` is fixed in the gap's first block, and `aim` in its second.
pub data Seat { gap: Gap, rig: Rig, foot: Point, aim: Point }

// Centers a ladder over a gap. Returns none if it wouldn't have a good hold at both ends.
pub fn Seat.fit(glacier: Glacier, gap: Gap, rig: Rig, tick: Int) -> Seat? {
  site = Site(glacier, gap, tick)
  if not site.fits(rig, glacier, tick) { return none }
  (foot, head) = site.ends(rig)
  Seat {
    gap,
    rig,
    foot: glacier.pose(gap.first, tick).to_local(foot),
    aim: glacier.pose(gap.second, tick).to_local(head),
  }
}

// Where a ladder's ends are on the map.
pub data Ends { foot: Point, head: Point }

pub fn Ends.middle(self) -> Point { @foot.mix(@head, 0.5) }

pub fn Ends.reaches_moraine(self) -> Bool {
  @foot.y >= valley.moraine_edge or @head.y >= valley.moraine_edge
}

// There's ice under the edge of the moraine, so one end may lie there. With both, it's being
// buried.
pub fn Ends.is_in_rubble(self) -> Bool { min(@foot.y, @head.y) >= valley.moraine_edge }

pub fn Seat.ends(self, glacier: Glacier, tick: Int) -> Ends {
  foot = glacier.pose(@gap.first, tick).to_map(@foot)
  aim = glacier.pose(@gap.second, tick).to_map(@aim)
  Ends { foot, head: foot + (aim - foot).unit() * @rig.length }
}

// Each end is on its block, and the ladder isn't being buried.
pub spec fn Seat.rests(self, glacier: Glacier, tick: Int) -> Bool {
  ends = @ends(glacier, tick)
  glacier.outline(@gap.first, tick).contains(ends.foot)
    and glacier.outline(@gap.second, tick).contains(ends.head)
    and not ends.is_in_rubble()
}

pub fn Seat.span(self, glacier: Glacier, tick: Int) -> Span? {
  claim (result is not none) == @rests(glacier, tick)

  ends = @ends(glacier, tick)
  (first, second) = (glacier.outline(@gap.first, tick), glacier.outline(@gap.second, tick))
  is_resting = first.contains(ends.foot) and second.contains(ends.head)
  if not is_resting or ends.is_in_rubble() { return none }

  along = (ends.head - ends.foot).unit()
  on_ice = first.distance_out(ends.foot, along) + second.distance_out(ends.head, -along)
  ((@rig.length - on_ice) * 100.0).round().to_int_clamped(0, 700)
}
