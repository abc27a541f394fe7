fn spot(block: Int, x: F64, y: F64) -> Spot { Spot { ground: :block(block), point: Point(x, y) } }

const start = spot(0, 0.0, 0.0)
const goal = spot(9, 0.0, 10.0)

expect shortest_route([], start, goal) is none
expect shortest_route([], spot(9, 0.0, 7.0), goal) == Route { steps: [], length: 300 }

test "a route is chosen by its length, and not by how many links it takes" {
  detour = Link { from: spot(0, 3.0, 4.0), to: spot(9, 3.0, 6.0) }
  lower = Link { from: spot(0, 0.0, 2.0), to: spot(1, 0.0, 4.0) }
  upper = Link { from: spot(1, 0.0, 6.0), to: spot(9, 0.0, 8.0) }
  expect shortest_route([detour, lower, upper], start, goal)
    == Route { steps: [1, 2], length: 1000 }
  expect shortest_route([detour, lower], start, goal) == Route { steps: [0], length: 1200 }
  expect shortest_route([lower], start, goal) is none
}

test "a route doesn't step back over a link whose ends are at one point" {
  (here, there) = (spot(0, 0.0, 5.0), spot(9, 0.0, 5.0))
  links = [Link { from: there, to: here }, Link { from: here, to: there }]
  expect shortest_route(links, start, goal) == Route { steps: [1], length: 1001 }

  onward = Link { from: there, to: spot(8, 0.0, 6.0) }
  expect shortest_route(links + [onward], there, spot(8, 0.0, 7.0))?.steps == [2]
}
