// The pieces of ground that a porter can stand on.
import ../ice/glacier { Glacier }
import ../ice/point { Point, Pose }
import ../ice/valley

pub type Ground = moraine | shelf | block(Int)

// Returns none for a point that's over a crevasse.
pub fn Ground.at(point: Point, glacier: Glacier, tick: Int) -> Ground? {
  if point.y >= valley.moraine_edge { return :moraine }
  if point.y <= valley.shelf_edge { return :shelf }
  :block(try glacier.block_at(point, tick))
}

pub fn Ground.pose(self, glacier: Glacier, tick: Int) -> Pose {
  match self {
    :block(block) => glacier.pose(block, tick)
    :moraine | :shelf => Pose {}
  }
}
