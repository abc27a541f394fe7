const slab = Outline.box(0.0, 0.0, 10.0, 6.0)

expect slab.contains(Point(9.9, 2.0)) and not slab.contains(Point(10.1, 2.0))
expect slab.depth_of(Point(3.0, 2.0)) == 2.0
expect slab.depth_of(Point(11.0, 2.0)) == -1.0
expect slab.distance_out(Point(3.0, 2.0), Point(1.0, 0.0)) == 7.0
expect slab.nearest_edge_point(Point(5.0, 9.0)) == Point(5.0, 6.0)
expect slab.nearest_edge_point(Point(12.0, 9.0)) == Point(10.0, 6.0)
expect slab.cut(Point(1.0, 0.0), 5.0) == Outline.box(0.0, 0.0, 5.0, 6.0)
expect slab.cut(Point(1.0, 0.0), 10.0) == slab
expect slab.chord_at(4.0) == (0.0, 10.0)
expect slab.chord_at(7.0) is none

test "clearance is the width of a gap, or the depth of an overlap" {
  down = Point(0.0, 1.0)
  expect slab.clearance(Outline.box(2.0, 8.0, 6.0, 12.0)) == Clearance { width: 2.0, away: down }
  expect slab.clearance(Outline.box(2.0, 5.0, 6.0, 12.0)) == Clearance { width: -1.0, away: down }
}
