// The blocks of ice. They're seen from a little downhill, so the walls on that side show.
import ../ice/glacier { Glacier }
import ../ice/outline { Outline }
import ../ice/point { Point, Pose }
import ./svg

// A wall is drawn in bands that darken with depth. These are their lower edges, in meters.
const band_depths = [3.4, 2.2, 1.25, 0.5]

pub view Blocks(glacier: Glacier, blocks: [Int], tick: Int) {
  live poses = blocks.map(block => (block, glacier.pose(block, tick)))

  for band in 0..band_depths.size {
    <g class="walls band-{band}">
      for (block, pose) in @poses key block {
        // Rounding the angle saves working out the faces again at every tick.
        <g transform={svg.moved(pose.center)}>
          <Wall
            glacier={glacier}
            block={block}
            angle={pose.angle.round_to(2)}
            depth={band_depths[band]}
          />
        </g>
      }
    </g>
  }
  for (block, pose) in @poses key block {
    <g class="block" transform={svg.placed(pose.center, pose.angle.to_degrees())}>
      <Top glacier={glacier} block={block}/>
    </g>
  }
}

view Wall(glacier: Glacier, block: Int, angle: F64, depth: F64) {
  live turned = glacier.shape(block).placed(Pose { angle })

  <path class="sunny" d={faces(@turned, depth, is_sunny: true)}/>
  <path class="shaded" d={faces(@turned, depth, is_sunny: false)}/>
}

// The sun is to the left.
fn faces(outline: Outline, depth: F64, is_sunny: Bool = true) -> Text {
  drop = Point(0.0, depth)
  var path = ""
  for index in 0..outline.corners.size {
    edge = outline.edge(index)
    facing = edge.outward()
    if facing.y > 0.0 and (facing.x < 0.1) == is_sunny {
      path += svg.closed_path([edge.from, edge.to, edge.to + drop, edge.from + drop])
    }
  }

  path
}

view Top(glacier: Glacier, block: Int) {
  shape = glacier.shape(block)
  grain = Point.heading(F64(block) * 2.4)

  <polygon class="snow" points={svg.points(shape.corners)}/>
  <polygon class="facet" points={svg.points(shape.cut(grain, -1.3).corners)}/>
  <polygon
    class="facet"
    points={svg.points(shape.cut(grain.turned(Point.heading(1.9)), -2.0).corners)}
  />
  <path
    class="ripples"
    transform="rotate({grain.degrees()})"
    d="M-.2-1.4q.8-.3 1.7 0M.5-.7q.7-.25 1.4 0M-.6 1.3q.5-.2 1.1 0"
  />
}
