// The porters: when they arrive, how they line up, and what they've delivered.
import ../ice/calendar { ticks_per_hour }
import ../ice/point { Point }
import ../ice/valley
import ../ladders/bridge { Bridge, Porter, times_on }
import ../ladders/icefall { Icefall }
import ../ladders/sag { Pack }
import ../ladders/seat { Seat }
import ./route { Link, Spot }
import ./trail
import ./walker { Walker }

const porters_per_line = 5
const ticks_between_lines = 8 * ticks_per_hour
const ticks_between_porters = 18

// A porter turns back if this many with the same pack are already waiting or on their way.
const most_per_pack = 8

// Porters choose their way afresh whenever a ladder is moved, stretched or swept, and this often
// besides, since the ice creeps. An open ladder will hold for a whole crossing, so it outlasts the
// look.
const ticks_between_looks = ticks_per_hour / 4

// Meters between the porters in a line.
const spacing = 1.3

pub type Caravan {
  pub readonly walkers: List<Walker> = [],
  pub readonly arrivals: Int = 0,
  pub readonly turned_back: Int = 0,
  pub readonly finished: Int = 0,
  pub readonly loads: Int = 0,
  // At the last look, these were the bridges' seats, slack and snow, and the links open to each
  // pack.
  seen: List<(Seat, Int, Int)> = [],
  open_links: List<List<Link>> = [[], [], []],
  // Only proofs remember who turned back, and who finished and where they stood as they did.
  gone_home: ProofOnly<List<Porter>> = proof_only([]),
  at_camp: ProofOnly<List<Walker>> = proof_only([]),
}
  // The score is the loads in the packs of the porters who reached the high camp.
  claim @loads == @at_camp.sum(walker => walker.porter.pack.loads)
  claim every walker in @at_camp { walker.is_at_high_camp() }
  claim @finished == @at_camp.size and @turned_back == @gone_home.size and @arrivals >= 0
  claim every walker in @walkers {
    if walker.plan is :deliver { walker.ground == :shelf }
  }

pub fn Caravan.new() -> Caravan { Caravan {} }

// Porters are numbered as they arrive, and take each pack in turn.
pub spec fn Caravan.has_met(self, porter: Porter) -> Bool {
  0 <= porter.id < @arrivals and Int(porter.pack) == porter.id % 3
}

// This is 1 for a porter who has arrived, but isn't on foot and hasn't finished or turned back. It
// would be negative for one who was listed twice, or had never arrived.
pub spec fn Caravan.times_missing(self, porter: Porter) -> Int {
  (if @has_met(porter) { 1 } else { 0 })
    - times_among(@walkers, porter)
    - times_among(@at_camp, porter)
    - @gone_home.count(other => other == porter)
}

pub spec fn times_among(walkers: [Walker], porter: Porter) -> Int {
  walkers.count(walker => walker.porter == porter)
}

// Takes back the porter who has reached the end of this bridge.
pub fn Caravan.step_off(edit self, bridge: Bridge, icefall: Icefall) {
  claim every porter: Porter {
    @times_missing(porter) == (old self).times_missing(porter) - times_on([bridge], porter)
  }

  crossing = bridge.crossing else return
  link = trail.ladder_link(bridge.seat.gap, bridge.seat.ends(icefall.glacier, icefall.tick))
  spot = if crossing.is_from_foot { link.to } else { link.from }
  @walkers.push(@set_out(crossing.porter, spot, icefall))
}

pub fn Caravan.advance(edit self, edit icefall: Icefall) {
  claim icefall.spares_porters_of(old icefall) and icefall.has_ladders_of(old icefall)
  claim every porter: Porter {
    @times_missing(porter) - icefall.times_aboard(porter)
      == (old self).times_missing(porter) - (old icefall).times_aboard(porter)
  }

  if icefall.tick % ticks_between_looks == 0 or @seen != sight_of(icefall) { @look(icefall) }
  if is_porter_due(icefall.tick) { @welcome(icefall) }

  spec unmoved = @walkers
  var on_foot = List<Walker>()
  for index in 0..@walkers.size {
    // Those who have moved are still listed in `walkers`, until `on_foot` replaces it.
    invariant every porter: Porter {
      @times_missing(porter)
          - icefall.times_aboard(porter)
          + times_among(unmoved[..index], porter)
          - times_among(on_foot, porter)
        == (old self).times_missing(porter) - (old icefall).times_aboard(porter)
    }

    if @move(@walkers[index], edit icefall) is some(moved) { on_foot.push(moved) }
  }

  @walkers = on_foot
}

fn sight_of(icefall: Icefall) -> List<(Seat, Int, Int)> {
  icefall.bridges.map((_, bridge) => (bridge.seat, bridge.slack, bridge.snow))
}

fn Caravan.look(edit self, icefall: Icefall) {
  claim every porter: Porter { @times_missing(porter) == (old self).times_missing(porter) }

  @seen = sight_of(icefall)
  @open_links = Pack.all.map(pack => trail.open_links(icefall, pack))
  for edit walker in @walkers {
    walker.choose_way(@open_links[Int(walker.porter.pack)], icefall)
  }
}

fn is_porter_due(tick: Int) -> Bool {
  since_line = tick % ticks_between_lines
  since_line % ticks_between_porters == 1 and since_line / ticks_between_porters < porters_per_line
}

fn Caravan.welcome(edit self, icefall: Icefall) {
  claim every other: Porter { @times_missing(other) == (old self).times_missing(other) }

  porter = Porter { id: @arrivals, pack: Pack.all[@arrivals % Pack.all.size] }
  @arrivals += 1
  alike = @walkers.count(walker => walker.porter.pack == porter.pack)
    + icefall.bridges.count((_, bridge) => bridge.crossing?.porter.pack == porter.pack)
  if alike >= most_per_pack {
    @turned_back += 1
    @gone_home = proof_only(@gone_home + [porter])
  } else {
    @walkers.push(@set_out(porter, trail.trailhead, icefall))
  }
}

fn Caravan.set_out(self, porter: Porter, spot: Spot, icefall: Icefall) -> Walker {
  var walker = Walker(porter, spot, icefall)
  walker.choose_way(@open_links[Int(porter.pack)], icefall)
  walker
}

// Returns the walker as they are a tick later, or none if they've delivered or are on a ladder.
fn Caravan.move(edit self, take walker: Walker, edit icefall: Icefall) -> Walker? {
  proved require if walker.plan is :deliver { walker.ground == :shelf }
  claim identical(@walkers, old @walkers) and icefall.spares_porters_of(old icefall)
  claim icefall.has_ladders_of(old icefall)
  claim if result is some(moved) {
    moved.porter == old walker.porter and (moved.plan is not :deliver or moved.ground == :shelf)
  }

  claim every porter: Porter {
    @times_missing(porter)
        - icefall.times_aboard(porter)
        + (if result is none and porter == old walker.porter { 1 } else { 0 })
      == (old self).times_missing(porter) - (old icefall).times_aboard(porter)
  }

  match copy walker.plan {
    :wait => walker.walk_to(@resting_place(walker, icefall), icefall)
    :deliver => if walker.walk_to(valley.high_camp, icefall) {
      @finished += 1
      @loads += walker.porter.pack.loads
      @at_camp = proof_only(@at_camp + [walker])
      return none
    }
    :cross(link) => if @has_room(walker, link, icefall)
        and walker.walk_to(link.from.point, icefall) {
      gap = link.ladder else return @set_out(walker.porter, link.to, icefall)
      if icefall.board(gap, walker.porter, link.from.point) { return none }
    }
  }

  walker
}

// A porter stays back from a ladder by one place for each porter who is nearer to it.
fn Caravan.has_room(self, walker: Walker, link: Link, icefall: Icefall) -> Bool {
  if link.ladder is none { return true }
  distance = walker.position(icefall).distance_to(link.from.point)
  ahead = @walkers.count(
    other => other.plan == walker.plan
      and (other.position(icefall).distance_to(link.from.point), other.porter.id)
        < (distance, walker.porter.id)
  )
  distance >= F64(ahead) * spacing
}

// At base camp, each pack has a row to wait in. On the ice, porters huddle well back from the lips.
fn Caravan.resting_place(self, walker: Walker, icefall: Icefall) -> Point {
  Porter { id, pack } = walker.porter
  if walker.ground != :moraine {
    return walker.ground.pose(icefall.glacier, icefall.tick)
      .to_map(Point.heading(F64(id) * 2.4) * 1.3)
  }

  ahead = @walkers.count(
    other => other.ground == :moraine and other.porter.pack == pack and other.porter.id < id
  )
  valley.waiting_ground + Point(-F64(ahead) * spacing - F64(Int(pack)) * 0.5, F64(Int(pack)) * 2.0)
}
