// The shape of a block of ice. It's convex, so a straight walk between two points on a block never
// leaves the block.
import ./point { Point, Pose }

// The corners go clockwise, as they're seen on the screen.
pub data Outline { corners: List<Point> }

pub data Edge { from: Point, to: Point }

pub fn Edge.outward(self) -> Point { Point(@to.y - @from.y, @from.x - @to.x).unit() }

fn Edge.nearest_to(self, point: Point) -> Point {
  along = @to - @from
  share = (point - @from).dot(along) / along.dot(along)
  if share > 0.0 { @from.mix(@to, min(share, 1.0)) } else { @from }
}

pub fn Outline.box(left: F64, top: F64, right: F64, bottom: F64) -> Outline {
  Outline {
    corners: [Point(left, top), Point(right, top), Point(right, bottom), Point(left, bottom)],
  }
}

pub fn Outline.edge(self, index: Int) -> Edge {
  Edge { from: @corners[index], to: @corners[(index + 1) % @corners.size] }
}

pub fn Outline.placed(self, pose: Pose) -> Outline {
  heading = Point.heading(pose.angle)
  Outline { corners: @corners.map(corner => pose.center + corner.turned(heading)) }
}

// How far the outline reaches from the origin in `direction`.
pub fn Outline.reach(self, direction: Point) -> F64 {
  var furthest = -F64.infinity()
  for corner in @corners { furthest = max(furthest, corner.dot(direction)) }
  furthest
}

pub fn Outline.contains(self, point: Point) -> Bool {
  for index in 0..@corners.size {
    edge = @edge(index)
    if (edge.from - point).dot(edge.outward()) <= 0.0 { return false }
  }

  true
}

// How far `point` is from the nearest edge. It's negative for a point outside.
pub fn Outline.depth_of(self, point: Point) -> F64 {
  var depth = F64.infinity()
  for index in 0..@corners.size {
    edge = @edge(index)
    depth = min(depth, (edge.from - point).dot(edge.outward()))
  }

  depth
}

// How many times `direction` one can go from a point inside, before reaching the edge.
pub fn Outline.distance_out(self, from: Point, direction: Point) -> F64 {
  var distance = F64.infinity()
  for index in 0..@corners.size {
    edge = @edge(index)
    outward = edge.outward()
    approach = direction.dot(outward)
    if approach > 0.0 {
      distance = min(distance, (edge.from - from).dot(outward) / approach)
    }
  }

  distance
}

pub fn Outline.nearest_edge_point(self, point: Point) -> Point {
  var nearest = @corners[0]
  for index in 0..@corners.size {
    candidate = @edge(index).nearest_to(point)
    if candidate.distance_to(point) < nearest.distance_to(point) { nearest = candidate }
  }

  nearest
}

// Cuts off all that reaches further than `limit` in `direction`.
pub fn Outline.cut(self, direction: Point, limit: F64) -> Outline {
  var corners = List<Point>()
  for index in 0..@corners.size {
    edge = @edge(index)
    if edge.from.dot(direction) <= limit { corners.push(edge.from) }
    (start, end) = (edge.from.dot(direction) - limit, edge.to.dot(direction) - limit)
    if start * end < 0.0 { corners.push(edge.from.mix(edge.to, start / (start - end))) }
  }

  Outline { corners }
}

// The left and right ends of the level line at `y`, where that passes through the outline.
pub fn Outline.chord_at(self, y: F64) -> (F64, F64)? {
  var crossings = List<F64>()
  for index in 0..@corners.size {
    Edge { from, to } = @edge(index)
    if (from.y <= y) != (to.y <= y) {
      crossings.push(from.mix(to, (y - from.y) / (to.y - from.y)).x)
    }
  }

  (try crossings.min(), try crossings.max())
}

// The widest strip between two outlines that runs along an edge of one. Its width is negative if
// they overlap, and `away` is the direction in which to move the second to widen it.
pub data Clearance { width: F64, away: Point }

pub fn Outline.clearance(self, other: Outline) -> Clearance {
  mine = @clearance_from_edges(other)
  theirs = other.clearance_from_edges(self)
  if mine.width >= theirs.width { mine } else { Clearance { ..theirs, away: -theirs.away } }
}

fn Outline.clearance_from_edges(self, other: Outline) -> Clearance {
  var widest = Clearance { width: -F64.infinity(), away: Point {} }
  for index in 0..@corners.size {
    edge = @edge(index)
    away = edge.outward()
    width = -other.reach(-away) - edge.from.dot(away)
    if width > widest.width { widest = Clearance { width, away } }
  }

  widest
}
