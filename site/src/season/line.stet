// Finds the best line from the moraine to the shelf that so many ladders can make.
import ../ladders/sag { Pack }
import ../ladders/site { Gap }
import ../porters/ground { Ground }
import ./order { Job }

// A step from one piece of ground to another. `gap` is none for a ramp, and `job` is what the
// keeper would have to do there first. `ladders` counts those that are laid already.
pub data Hop {
  from: Ground,
  to: Ground,
  gap: Gap? = none,
  job: Job? = none,
  ladders: Size = 0,
  heaviest_now: Pack = :heavy,
  cost: Size,
}

// Some hops that lead on from the moraine, with where they end and their totals.
type Trek { hops: List<Hop> = [], end: Ground = :moraine, ladders: Int = 0, cost: Int = 0 }

fn Hop.bears_now(self, pack: Pack) -> Bool { pack.kilograms <= @heaviest_now.kilograms }

// The cheapest of the lines that bear the heaviest pack that any does. `keeps_bearing` says whether
// a hop would for a whole crossing. That's slow to work out, so it's only asked of likely hops.
pub fn best_line(hops: [Hop], ladders: Int, keeps_bearing: fn(Hop, Pack) -> Bool) -> List<Hop>? {
  line_for(:heavy, hops, ladders, keeps_bearing)
    else line_for(:medium, hops, ladders, keeps_bearing)
    else line_for(:light, hops, ladders, keeps_bearing)
}

pub fn line_for(
  pack: Pack,
  hops: [Hop],
  ladders: Int,
  keeps_bearing: fn(Hop, Pack) -> Bool,
) -> List<Hop>? {
  way = try cheapest_way(hops.filter(hop => hop.bears_now(pack)), ladders)
  if way.first_where(hop => not keeps_bearing(hop, pack)) is some(weak) {
    return line_for(pack, without(weak, hops), ladders, keeps_bearing)
  }

  // If two hops clash, every line does without one of them.
  (one, other) = find_clash(way) else return way
  cheaper(
    line_for(pack, without(one, hops), ladders, keeps_bearing),
    line_for(pack, without(other, hops), ladders, keeps_bearing),
  )
}

fn without(dropped: Hop, hops: [Hop]) -> List<Hop> { hops.filter(hop => hop != dropped) }

fn cheaper(take one: List<Hop>?, take other: List<Hop>?) -> List<Hop>? {
  first = one else return other
  second = other else return one
  if first.sum(hop => hop.cost) <= second.sum(hop => hop.cost) { one } else { other }
}

// Reseating or lashing a ladder can move its end onto a bank, but it can't lie both ways at once.
fn Hop.clashes_with(self, other: Hop) -> Bool { @gap == other.gap and @job != other.job }

fn find_clash(way: [Hop]) -> (Hop, Hop)? {
  for one in way {
    for other in way {
      if one.clashes_with(other) { return (one, other) }
    }
  }

  none
}

// A dearer trek to the same ground has to be kept if it takes fewer ladders, since the cheaper one
// may run out of them further up.
fn cheapest_way(hops: [Hop], ladders: Int) -> List<Hop>? {
  var treks: List<Trek> = [Trek {}], done = 0
  while done < treks.size {
    go_on(copy treks[done], hops, ladders, edit treks)
    done += 1
  }

  treks.filter(trek => trek.end == :shelf).min_by(trek => trek.cost)?.hops
}

// Adds each trek that's a hop longer than this one, unless one that's as good is known.
fn go_on(trek: Trek, hops: [Hop], limit: Int, edit treks: List<Trek>) {
  for hop in hops {
    if hop.from != trek.end { continue }
    (ladders, cost) = (trek.ladders + hop.ladders, trek.cost + hop.cost)
    if ladders > limit or is_matched(hop.to, ladders, cost, treks) { continue }
    treks.push(Trek { hops: trek.hops + [hop], end: hop.to, ladders, cost })
  }
}

fn is_matched(end: Ground, ladders: Int, cost: Int, treks: [Trek]) -> Bool {
  treks.any(trek => trek.ladders <= ladders and trek.cost <= cost and trek.end == end)
}
