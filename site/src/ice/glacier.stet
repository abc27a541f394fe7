// Nothing that the player does moves the ice, so a glacier holds its whole season from the start.
// The game, its forecasts and its time-lapse all read the same tracks.
import ./calendar { ticks_per_hour }
import ./outline { Outline }
import ./point { Point, Pose }
import ./valley

// `track` has the block's pose at the start of each hour.
pub data Block { outline: Outline, track: List<Pose> }

// A block is known by its position in `blocks`.
pub type Glacier { blocks: Frozen<List<Block>> }

pub fn Glacier.new(take blocks: List<Block>) -> Glacier { Glacier { blocks: Frozen.of(blocks) } }

// After the end of its track, a block stands still.
pub fn Glacier.pose(self, block: Int, tick: Int) -> Pose {
  track = @blocks.value[block].track
  hour = tick / ticks_per_hour
  if hour >= track.size - 1 { return track[track.size - 1] }
  track[hour].mix(track[hour + 1], F64(tick % ticks_per_hour) / F64(ticks_per_hour))
}

// A block's outline about its own center, before it has turned.
pub fn Glacier.shape(self, block: Int) -> read Outline { @blocks.value[block].outline }

// A block's outline on the map.
pub fn Glacier.outline(self, block: Int, tick: Int) -> Outline {
  @shape(block).placed(@pose(block, tick))
}

// The blocks that show between the shelf and the moraine.
pub fn Glacier.exposed(self, tick: Int) -> List<Int> {
  @blocks_between(valley.shelf_edge, valley.moraine_edge, tick)
}

// The blocks that have some part between two level lines.
pub fn Glacier.blocks_between(self, upper: F64, lower: F64, tick: Int) -> List<Int> {
  List.filled_by(@blocks.value.size, block => block).filter(block => {
    outline = @outline(block, tick)
    (top, bottom) = (-outline.reach(Point(0.0, -1.0)), outline.reach(Point(0.0, 1.0)))
    bottom > upper and top < lower
  })
}

pub fn Glacier.block_at(self, point: Point, tick: Int) -> Int? {
  for block in 0..@blocks.value.size {
    if @shape(block).contains(@pose(block, tick).to_local(point)) { return block }
  }

  none
}
