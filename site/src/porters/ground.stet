// The pieces of ground that a porter can stand on.
import ../ice/glacier { Glacier }
import ../ice/point { Point, Pose }
import ../ice/valley

pub type Ground = moraine | shelf | block(Int)

// Returns none for a point that's over a crevasse.
pub fn Ground.at(point: Point, glacier: Glacier, tick: Int) -> Ground? {
  Ground.bank_at(point) else Ground.block(try glacier.block_at(point, tick))
}

// The part of a block that's under the moraine or the shelf counts as that bank.
pub fn Ground.bank_at(point: Point) -> Ground? {
  if point.y >= valley.moraine_edge { return :moraine }
  if point.y <= valley.shelf_edge { :shelf } else { none }
}

pub fn Ground.pose(self, glacier: Glacier, tick: Int) -> Pose {
  match self {
    :block(block) => glacier.pose(block, tick)
    :moraine | :shelf => Pose {}
  }
}
