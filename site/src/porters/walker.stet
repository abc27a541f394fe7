// A porter who is on foot, and not on a ladder.
import ../ice/point { Point, Pose }
import ../ice/valley
import ../ladders/bridge { Porter }
import ../ladders/icefall { Icefall }
import ./ground { Ground }
import ./route { Link, Spot }
import ./trail

// Meters a tick.
const stride = 0.11

pub type Plan = wait | cross(Link) | deliver

// `local` is fixed in the ground, so a porter who stands still rides along with the ice.
pub data Walker { porter: Porter, ground: Ground, local: Point, plan: Plan = :wait }

pub fn Walker.new(porter: Porter, spot: Spot, icefall: Icefall) -> Walker {
  local = spot.ground.pose(icefall.glacier, icefall.tick).to_local(spot.point)
  Walker { porter, ground: spot.ground, local }
}

pub fn Walker.position(self, icefall: Icefall) -> Point {
  @ground.pose(icefall.glacier, icefall.tick).to_map(@local)
}

pub spec fn Walker.is_at_high_camp(self) -> Bool {
  @ground == :shelf and @local == Pose {}.to_local(valley.high_camp)
}

// Heads for the first link of the shortest route, or waits if there's no route.
pub fn Walker.choose_way(edit self, open_links: [Link], icefall: Icefall) {
  spec here = (old self).position(icefall)
  claim match trail.way_up(open_links, Spot { ground: @ground, point: here }) {
    none => @plan is :wait
    some(way) if way.is_empty() => @plan is :deliver
    some(way) => @plan is :cross(link) and identical(link, way[0])
  }

  claim @ground == if here.y > valley.moraine_edge + 0.5 { :moraine } else { old @ground }
  claim @porter == old @porter
  claim if @plan is :deliver { @ground == :shelf }

  point = @position(icefall)

  // A porter whose block carries them down to the moraine steps off there.
  if point.y > valley.moraine_edge + 0.5 {
    self = Walker(@porter, Spot { ground: :moraine, point }, icefall)
  }

  @plan = match trail.way_up(open_links, Spot { ground: @ground, point }) {
    some(way) => if way.first() is some(link) { :cross(link) } else { :deliver }
    none => :wait
  }
}

// Takes one stride, and returns whether that reached the goal.
pub fn Walker.walk_to(edit self, goal: Point, icefall: Icefall) -> ignorable Bool {
  local_goal = @ground.pose(icefall.glacier, icefall.tick).to_local(goal)
  @local = @local.step_toward(local_goal, stride)
  @local == local_goal
}
