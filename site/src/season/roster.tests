// Follows each porter from the trailhead to the high camp, and keeps its own score.
import ../ice/point { Point }
import ../ladders/bridge { Porter }
import ../ladders/sag { Pack }
import ../porters/chart { bears_all_the_way, camp, foot_to_head }
import ../porters/route { Link }
import ../porters/walker { Walker }
import ./season { Season }

const trailhead = Point(30.0, 63.0)
const stride = 0.11

// In one tick, a porter can take the last step of a ladder and a stride, and ride the ice too.
const longest_move = 0.23

type Sighting { porter: Porter, at: Point }

pub type Roster {
  on_the_way: List<Sighting> = [],
  arrivals: Int = 0,
  turned_back: Int = 0,
  finished: Int = 0,
  loads: Int = 0,
}

pub fn Roster.new() -> Roster { Roster {} }

// Call this after every tick. Nobody jumps, changes packs, appears anywhere but at the trailhead,
// or goes anywhere but at the high camp.
pub fn Roster.check(edit self, season: Season) {
  caravan = season.caravan
  if caravan.arrivals > @arrivals { @welcome() }

  sightings = sightings_in(season)
  var still_climbing = List<Sighting>()
  for last in @on_the_way {
    if sightings.first_where(it => it.porter == last.porter) is some(now) {
      expect now.at.distance_to(last.at) <= longest_move
      still_climbing.push(now)
    } else {
      expect last.at.distance_to(camp) <= stride
      @finished += 1
      @loads += [1, 2, 3][Int(last.porter.pack)]
    }
  }

  expect sightings.size == still_climbing.size
  expect (caravan.arrivals, caravan.turned_back) == (@arrivals, @turned_back)
  expect (caravan.finished, caravan.loads) == (@finished, @loads)
  @on_the_way = still_climbing
}

fn Roster.welcome(edit self) {
  porter = Porter { id: @arrivals, pack: [Pack.light, :medium, :heavy][@arrivals % 3] }
  @arrivals += 1
  if @on_the_way.count(it => it.porter.pack == porter.pack) == 8 {
    @turned_back += 1
  } else {
    @on_the_way.push(Sighting { porter, at: trailhead })
  }
}

fn sightings_in(season: Season) -> List<Sighting> {
  icefall = season.icefall
  on_foot =
    season.caravan.walkers.map(it => Sighting { porter: it.porter, at: it.position(icefall) })
  on_ladders = icefall.bridges.filter_map((_, bridge) => {
    crossing = try bridge.crossing
    Link { from, to, .. } = foot_to_head(bridge, icefall, icefall.tick)
    share = F64(icefall.tick - crossing.starts) / F64(crossing.ends - crossing.starts)
    at = from.point.mix(to.point, if crossing.is_from_foot { share } else { 1.0 - share })
    some(Sighting { porter: crossing.porter, at })
  })

  on_foot + on_ladders
}

// A porter who has a way up goes a full stride along it, unless they're held up at a ladder.
// `earlier` is the walker a tick ago, on the same ground.
pub fn check_stride(earlier: Walker, walker: Walker, season: Season) {
  goal = match walker.plan {
    :wait => return
    :deliver => camp
    :cross(link) => link.from.point
  }

  was_left = earlier.position(season.icefall).distance_to(goal)
  is_left = walker.position(season.icefall).distance_to(goal)
  if is_left.is_near(was_left - stride, 1e-9) { return }
  expect is_left <= was_left + 1e-9 and is_held_up(walker, is_left, season)
}

// Each porter who is on the ladder or bound for it may keep this one a place further back.
fn is_held_up(walker: Walker, meters_away: F64, season: Season) -> Bool {
  :cross(Link { ladder: some(gap), .. }) = walker.plan else return false
  bridge = season.icefall.bridges[gap]
  others = season.caravan.walkers.count(it => it.plan == walker.plan)
    - 1
    + (if bridge.is_occupied() { 1 } else { 0 })
  if meters_away > 1e-9 { return meters_away < 1.3 * F64(others) }
  others > 0 or not bears_all_the_way(bridge, walker.porter.pack, season.icefall)
}
