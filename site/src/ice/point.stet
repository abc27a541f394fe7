// A position or a displacement on the map, in meters. y points downhill.
pub data Point { x: F64 = 0.0, y: F64 = 0.0 }
pub Point is vector

pub fn Point.new(x: F64, y: F64) -> Point { Point { x, y } }

// The direction that's `angle` radians clockwise from the x axis.
pub fn Point.heading(angle: F64) -> Point { Point(angle.cos(), angle.sin()) }

pub fn Point.dot(self, other: Point) -> F64 { @x * other.x + @y * other.y }
pub fn Point.length(self) -> F64 { @dot(self).sqrt() }
pub fn Point.distance_to(self, other: Point) -> F64 { (other - self).length() }
pub fn Point.degrees(self) -> F64 { @y.atan2(@x).to_degrees() }
pub fn Point.mix(self, other: Point, share: F64) -> Point { self + (other - self) * share }

// A vector of zero has no direction, and stays zero.
pub fn Point.unit(self) -> Point {
  length = @length()
  if length == 0.0 { self } else { self / length }
}

// Turns about the origin by the angle of `heading`.
pub fn Point.turned(self, heading: Point) -> Point {
  Point(@x * heading.x - @y * heading.y, @x * heading.y + @y * heading.x)
}

// Goes at most `stride` toward `goal`, and lands on it exactly once it's within reach.
pub fn Point.step_toward(self, goal: Point, stride: F64) -> Point {
  distance = @distance_to(goal)
  if distance <= stride { goal } else { @mix(goal, stride / distance) }
}

// Where a block of ice is, and how many radians it has turned.
pub data Pose { center: Point = Point {}, angle: F64 = 0.0 }

// Takes a point that's fixed in the block to the map.
pub fn Pose.to_map(self, local: Point) -> Point { @center + local.turned(Point.heading(@angle)) }

pub fn Pose.to_local(self, point: Point) -> Point {
  (point - @center).turned(Point.heading(-@angle))
}

pub fn Pose.mix(self, other: Pose, share: F64) -> Pose {
  Pose { center: @center.mix(other.center, share), angle: @angle + (other.angle - @angle) * share }
}
