// Where an idle keeper is drawn. The keeper rests in the middle of a block, which is just where
// stranded porters huddle. Really moving either would change how long their walks take, so only the
// picture steps aside.
import math { tau }
import ../ice/point { Point }
import ../ladders/icefall { Icefall }
import ../porters/ground { Ground }
import ../porters/walker { Walker }
import ../season/keeper { Keeper }

// A keeper and a porter are clear of each other if their feet are this many meters apart across the
// map, or else up and down it.
const clear_of_body = 1.2
const clear_of_ladders = 2.3
const clear_in_height = 2.8

// Rings of steps to try, from the shortest.
const steps =
  List.filled_by(8 * 16, i => Point.heading(F64(i % 16) * tau / 16.0) * (1.0 + 0.5 * F64(i / 16)))

// How far the keeper is drawn from where they are. It's the shortest step on the same ground that
// leaves the waiting porters clear, or as clear as they can be.
pub fn step_aside(keeper: Keeper, walkers: [Walker], icefall: Icefall) -> Point {
  if keeper.activity is not :resting | :waiting_out_gale { return Point {} }
  waiting = walkers.filter(it => it.plan == :wait).map(it => it.position(icefall))
  if crowding(keeper.position, waiting) == (0, 0) { return Point {} }
  ground = Ground.at(keeper.position, icefall.glacier, icefall.tick) else return Point {}
  steps
      .filter(step => is_on(ground, keeper.position + step, icefall))
      .min_by(step => crowding(keeper.position + step, waiting))
    else Point {}
}

// How many porters the keeper's body would overlap, and how many the ladders would.
fn crowding(at: Point, porters: [Point]) -> (Int, Int) {
  level = porters.filter(porter => (porter.y - at.y).abs() < clear_in_height)
  (
    level.count(porter => (porter.x - at.x).abs() < clear_of_body),
    level.count(porter => (porter.x - at.x).abs() < clear_of_ladders),
  )
}

fn is_on(ground: Ground, point: Point, icefall: Icefall) -> Bool {
  :block(block) = ground else return Ground.bank_at(point) == ground
  local = icefall.glacier.pose(block, icefall.tick).to_local(point)
  icefall.glacier.shape(block).depth_of(local) > 0.2
}
