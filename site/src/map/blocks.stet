// The blocks of ice. They're seen from a little downhill, so the walls on that side show.
import ../ice/glacier { Glacier }
import ../ice/outline { Outline }
import ../ice/point { Point, Pose }
import ./svg

// A wall is drawn in bands that darken with depth. These are their lower edges, in meters.
const band_depths = [3.4, 2.2, 1.25, 0.5]

pub view Blocks(glacier: Glacier, blocks: [Int], tick: Int) {
  for band in 0..band_depths.size {
    <g class="walls band-{band}">
      for block in blocks {
        <Wall
          shape={glacier.shape(block)}
          pose={glacier.pose(block, tick)}
          depth={band_depths[band]}
        />
      }
    </g>
  }
  for block in blocks {
    <Top block={block} shape={glacier.shape(block)} pose={glacier.pose(block, tick)}/>
  }
}

view Wall(shape: Outline, pose: Pose, depth: F64) {
  // Rounding saves working out the faces again at every tick.
  live angle = pose.angle.round_to(2)
  live turned = shape.placed(Pose { angle: @angle })
  live sunny = faces(@turned, depth, is_sunny: true)
  live shaded = faces(@turned, depth, is_sunny: false)

  <g transform={svg.moved(pose.center)}>
    <path class="sunny" d={@sunny}/>
    <path class="shaded" d={@shaded}/>
  </g>
}

// The sun is to the left.
fn faces(outline: Outline, depth: F64, is_sunny: Bool = true) -> Text {
  drop = Point(0.0, depth)
  var path = ""
  for index in 0..outline.corners.size {
    edge = outline.edge(index)
    facing = edge.outward()
    if facing.y > 0.0 and (facing.x < 0.1) == is_sunny {
      path += svg.closed_path([edge.from, edge.to, edge.to + drop, edge.from + drop])
    }
  }

  path
}

view Top(block: Int, shape: Outline, pose: Pose) {
  live corners = svg.points(shape.corners)
  live grain = Point.heading(F64(block) * 2.4)
  live facet = svg.points(shape.cut(@grain, -1.3).corners)
  live other_facet = svg.points(shape.cut(@grain.turned(Point.heading(1.9)), -2.0).corners)

  <g class="block" transform={svg.placed(pose.center, pose.angle.to_degrees())}>
    <polygon class="snow" points={@corners}/>
    <polygon class="facet" points={@facet}/>
    <polygon class="facet" points={@other_facet}/>
    <path
      class="ripples"
      transform="rotate({@grain.degrees()})"
      d="M-.2-1.4q.8-.3 1.7 0M.5-.7q.7-.25 1.4 0M-.6 1.3q.5-.2 1.1 0"
    />
  </g>
}
