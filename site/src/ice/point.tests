import math { pi }

expect Point(0.0, 0.0).step_toward(Point(6.0, 8.0), 5.0) == Point(3.0, 4.0)
expect Point(0.0, 0.0).step_toward(Point(6.0, 8.0), 11.0) == Point(6.0, 8.0)
expect Point(0.0, 0.0).unit() == Point(0.0, 0.0)

test "a pose turns a point clockwise and then moves it, and can undo that" {
  pose = Pose { center: Point(10.0, 20.0), angle: pi / 2.0 }
  expect pose.to_map(Point(3.0, 0.0)).distance_to(Point(10.0, 23.0)) < 1e-9
  expect pose.to_local(Point(10.0, 23.0)).distance_to(Point(3.0, 0.0)) < 1e-9
}
