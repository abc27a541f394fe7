// The pieces of ground that a porter can stand on.
import ../ice/glacier { Glacier }
import ../ice/point { Pose }

pub type Ground = moraine | shelf | block(Int)

pub fn Ground.pose(self, glacier: Glacier, tick: Int) -> Pose {
  match self {
    :block(block) => glacier.pose(block, tick)
    :moraine | :shelf => Pose {}
  }
}
