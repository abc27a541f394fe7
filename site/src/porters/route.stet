// Finds the shortest route over a set of links. Lengths are in whole centimeters.
import ../ice/point { Point }
import ../ladders/site { Gap }
import ./ground { Ground }

// Within one piece of ground, a porter can walk anywhere in a straight line.
pub data Spot { ground: Ground, point: Point }

// A one-way passage from one piece of ground to another, by a ladder or on foot.
pub data Link { from: Spot, to: Spot, ladder: Gap? = none }

pub fn Link.reversed(self) -> Link { Link { from: @to, to: @from, ladder: @ladder } }

pub spec fn is_among(link: Link, links: [Link]) -> Bool {
  any listed in links { identical(listed, link) }
}

pub spec fn are_among(way: [Link], links: [Link]) -> Bool {
  every link in way { is_among(link, links) }
}

// `steps` has the positions of the links to take, in order.
pub data Route { steps: List<Int>, length: Int }

fn distance(from: Spot, to: Spot) -> u32 {
  u32((from.point.distance_to(to.point) * 100.0).round().to_int_clamped(0, u32.max_value()))
}

// If a link could have no length, stepping over it and back for ever would tie with going on.
fn Link.length(self) -> u32 { max(distance(@from, @to), 1) }

// The length of the way from `start` to `goal` by these steps, or none if they don't join up.
pub spec fn length_by(links: [Link], start: Spot, steps: [Int], goal: Spot) -> Int? {
  claim (result else 0) >= 0

  if steps.is_empty() {
    return if start.ground == goal.ground { Int(distance(start, goal)) } else { none }
  }

  link = try links.get(steps[0])
  if link.from.ground != start.ground { return none }
  rest = try length_by(links, link.to, steps[1..], goal)
  Int(distance(start, link.from)) + Int(link.length()) + rest
}

// The same, for a way that's given by its links.
pub spec fn length_along(start: Spot, way: [Link], goal: Spot) -> Int? {
  if way.is_empty() {
    return if start.ground == goal.ground { Int(distance(start, goal)) } else { none }
  }

  if way[0].from.ground != start.ground { return none }
  rest = try length_along(way[0].to, way[1..], goal)
  Int(distance(start, way[0].from)) + Int(way[0].length()) + rest
}

pub fn shortest_route(links: [Link], start: Spot, goal: Spot) -> Route? {
  claim terminates
  claim is_real(links, start, result, goal)
  claim every way: List<Link> {
    if are_among(way, links) { is_no_longer(result, length_along(start, way, goal)) }
  }

  // This is Bellman and Ford's method. `onward` has the best route so far from each link's far end.
  var onward = List<Route?>.filled(links.size, none)
  loop {
    decreases (unreached(onward), total_length(onward))

    if not improve(links, edit onward, goal) { break }
  }

  best = best_from(links, onward, start, goal)
  prove every way: List<Link> {
    if are_among(way, links) { is_no_longer(best, length_along(start, way, goal)) }
  } by {
    settled_is_shortest(links, onward, start, best, way, goal)
  }

  best
}

// Returns false if no route could be made shorter.
fn improve(links: [Link], edit onward: List<Route?>, goal: Spot) -> Bool {
  proved require are_real(links, onward, goal)
  claim are_real(links, onward, goal)
  claim result or are_settled(links, onward, goal)
  claim if result { is_progress(onward, old onward) }

  var is_improved = false
  for index, link in links {
    invariant if is_improved {
      is_progress(onward, old onward)
    } else {
      identical(onward, old onward)
    }

    route = best_from(links, onward, link.to, goal) else continue
    if onward[index] is some(known) and known.length <= route.length { continue }
    onward[index] = route
    is_improved = true
  }

  is_improved
}

// The best route that walks straight to the goal, or takes one link and then its onward route.
fn best_from(links: [Link], onward: [Route?], start: Spot, goal: Spot) -> Route? {
  proved require are_real(links, onward, goal)
  claim is_real(links, start, result, goal)
  claim is_settled(links, onward, start, result, goal)

  var best: Route? = none
  if start.ground == goal.ground { best = Route { steps: [], length: distance(start, goal) } }
  for index, link in links {
    if link.from.ground != start.ground { continue }
    rest = onward[index] else continue
    length = Int(distance(start, link.from)) + Int(link.length()) + rest.length
    if best is some(known) and known.length <= length { continue }
    best = Route { steps: [index] + rest.steps, length }
  }

  best
}

// The route, if there is one, leads to the goal and has the length that it says.
pub spec fn is_real(links: [Link], start: Spot, route: Route?, goal: Spot) -> Bool {
  if route is some(found) {
    length_by(links, start, found.steps, goal) == found.length
  } else {
    true
  }
}

// If there's a way of this length, then there's a route, and it's no longer.
pub spec fn is_no_longer(route: Route?, length: Int?) -> Bool {
  if length is some(limit) { route is some(found) and found.length <= limit } else { true }
}

// Each round reaches more links, or else shortens some route, so the rounds come to an end.
spec fn is_progress(onward: [Route?], before: [Route?]) -> Bool {
  unreached(onward) < unreached(before)
    or (unreached(onward) == unreached(before) and 0 <= total_length(onward) < total_length(before))
}

spec fn unreached(onward: [Route?]) -> Int { onward.count(route => route is none) }
spec fn total_length(onward: [Route?]) -> Int { onward.sum(route => max(route?.length else 0, 0)) }

spec fn are_real(links: [Link], onward: [Route?], goal: Spot) -> Bool {
  onward.size == links.size
    and every i in 0..links.size { is_real(links, links[i].to, onward[i], goal) }
}

spec fn length_via(start: Spot, link: Link, onward: Route?) -> Int? {
  if link.from.ground != start.ground { return none }
  Int(distance(start, link.from)) + Int(link.length()) + (try onward).length
}

// No other first step would make the route shorter.
spec fn is_settled(
  links: [Link],
  onward: [Route?],
  start: Spot,
  route: Route?,
  goal: Spot,
) -> Bool {
  onward.size == links.size
    and is_no_longer(route, length_by(links, start, [], goal))
    and every i in 0..links.size { is_no_longer(route, length_via(start, links[i], onward[i])) }
}

spec fn are_settled(links: [Link], onward: [Route?], goal: Spot) -> Bool {
  onward.size == links.size
    and every i in 0..links.size { is_settled(links, onward, links[i].to, onward[i], goal) }
}

proof fn settled_is_shortest(
  links: [Link],
  onward: [Route?],
  start: Spot,
  route: Route?,
  way: [Link],
  goal: Spot,
) {
  require are_settled(links, onward, goal), is_settled(links, onward, start, route, goal)
  require are_among(way, links)
  claim is_no_longer(route, length_along(start, way, goal))

  if way.first() is some(link) and links.find_where(it => identical(it, link)) is some(step) {
    settled_is_shortest(links, onward, link.to, onward[step], way[1..], goal)
  }
}

pub proof fn lengths_agree(links: [Link], start: Spot, steps: [Int], way: [Link], goal: Spot) {
  require way.size == steps.size
  require every i, step in steps { 0 <= step < links.size and identical(way[i], links[step]) }
  claim length_along(start, way, goal) == length_by(links, start, steps, goal)

  if way.first() is some(link) { lengths_agree(links, link.to, steps[1..], way[1..], goal) }
}
