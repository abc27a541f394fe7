// Finds the best line from the moraine to the shelf that so many ladders can make.
import ../ladders/icefall { Icefall }
import ../ladders/sag { Pack }
import ../ladders/site { Gap }
import ../porters/ground { Ground }
import ./order { Job, bridge_after }

// A step from one piece of ground to another. `gap` is none for a ramp, and `job` is what the
// keeper would have to do there first. `ladders` counts those that are laid already.
pub data Hop {
  from: Ground,
  to: Ground,
  gap: Gap? = none,
  job: Job? = none,
  ladders: Size = 0,
  heaviest_now: Pack = :heavy,
  cost: Size,
}

// Some hops that lead on from the moraine, with where they end and their totals.
type Trek { hops: List<Hop> = [], end: Ground = :moraine, ladders: Int = 0, cost: Int = 0 }

pub spec fn end_of(way: [Hop]) -> Ground { way.last()?.to else :moraine }
pub spec fn ladders_on(way: [Hop]) -> Int { way.sum(hop => hop.ladders) }
pub spec fn total_cost(way: [Hop]) -> Int { way.sum(hop => hop.cost) }

// Each step is one of these hops, and starts where the last one ended.
pub spec fn is_way(way: [Hop], hops: [Hop]) -> Bool {
  every i, hop in way { hops.has(hop) and hop.from == end_of(way[..i]) }
}

// It joins the moraine to the shelf with no more than so many ladders, each of which lies one way.
pub spec fn is_line(line: [Hop], hops: [Hop], ladders: Int) -> Bool {
  is_way(line, hops)
    and end_of(line) == :shelf
    and ladders_on(line) <= ladders
    and has_no_clash(line)
}

pub spec fn has_no_clash(way: [Hop]) -> Bool {
  every one in way {
    every other in way { one.gap != other.gap or one.job == other.job }
  }
}

pub spec fn bears(line: [Hop], pack: Pack, icefall: Icefall) -> Bool {
  every hop in line { hop.bears_now(pack) and hop.keeps_bearing(pack, icefall) }
}

pub spec fn bears_at_least(line: [Hop], pack: Pack, icefall: Icefall) -> Bool {
  any borne: Pack {
    borne.kilograms >= pack.kilograms and bears(line, borne, icefall)
  }
}

pub fn Hop.bears_now(self, pack: Pack) -> Bool { pack.kilograms <= @heaviest_now.kilograms }

// Whether it would for a whole crossing. That's slow to work out, so it's only asked of likely
// hops.
pub fn Hop.keeps_bearing(self, pack: Pack, icefall: Icefall) -> Bool {
  gap = @gap else return true
  bridge_after(@job, gap, icefall) is some(bridge) and icefall.would_hold(bridge, pack)
}

// The cheapest of the lines that bear the heaviest pack that any does.
pub fn best_line(hops: [Hop], ladders: Int, icefall: Icefall) -> List<Hop>? {
  line_for(:heavy, hops, ladders, icefall)
    else line_for(:medium, hops, ladders, icefall)
    else line_for(:light, hops, ladders, icefall)
}

pub fn line_for(pack: Pack, hops: [Hop], ladders: Int, icefall: Icefall) -> List<Hop>? {
  claim if result is some(line) { is_line(line, hops, ladders) and bears(line, pack, icefall) }

  claim every line: List<Hop> {
    if is_line(line, hops, ladders) and bears(line, pack, icefall) {
      result is some(found) and total_cost(found) <= total_cost(line)
    }
  }

  way = try cheapest_way(hops.filter(hop => hop.bears_now(pack)), ladders)
  if way.first_where(hop => not hop.keeps_bearing(pack, icefall)) is some(weak) {
    return line_for(pack, without(weak, hops), ladders, icefall)
  }

  // If two hops clash, every line does without one of them.
  (one, other) = find_clash(way) else return way
  cheaper(
    line_for(pack, without(one, hops), ladders, icefall),
    line_for(pack, without(other, hops), ladders, icefall),
  )
}

fn without(dropped: Hop, hops: [Hop]) -> List<Hop> {
  claim every way: List<Hop> {
    is_way(way, result) == (is_way(way, hops) and not way.has(dropped))
  }

  hops.filter(hop => hop != dropped)
}

fn cheaper(take one: List<Hop>?, take other: List<Hop>?) -> List<Hop>? {
  first = one else return other
  second = other else return one
  if first.sum(hop => hop.cost) <= second.sum(hop => hop.cost) { one } else { other }
}

// Reseating or lashing a ladder can move its end onto a bank, but it can't lie both ways at once.
fn find_clash(way: [Hop]) -> (Hop, Hop)? {
  claim match result {
    some((one, other)) => one.gap == other.gap and one.job != other.job
    none => has_no_clash(way)
  }

  one = try way.first_where(hop => way.any(it => hop.clashes_with(it)))
  (one, try way.first_where(it => one.clashes_with(it)))
}

fn Hop.clashes_with(self, other: Hop) -> Bool { @gap == other.gap and @job != other.job }

// A dearer trek to the same ground has to be kept if it takes fewer ladders, since the cheaper one
// may run out of them further up.
fn cheapest_way(hops: [Hop], ladders: Int) -> List<Hop>? {
  claim if result is some(way) {
    is_way(way, hops) and end_of(way) == :shelf and ladders_on(way) <= ladders
  }

  claim every way: List<Hop> {
    if is_way(way, hops) and end_of(way) == :shelf and ladders_on(way) <= ladders {
      result is some(found) and total_cost(found) <= total_cost(way)
    }
  }

  var treks: List<Trek> = [Trek {}], done = 0
  while done < treks.size {
    invariant 0 <= done <= treks.size and has_match(:moraine, 0, 0, treks)

    // Every trek is a real way, and those that are done have been taken as far as one more hop.
    invariant every trek in treks { trek.is_real(hops, ladders) }

    // So once all are done, every way has its match, by induction.
    invariant every i in 0..done { treks[i].is_followed(hops, ladders, treks) }

    go_on(copy treks[done], hops, ladders, edit treks)
    done += 1
  }

  prove every way: List<Hop> {
    if is_way(way, hops) and ladders_on(way) <= ladders {
      has_match(end_of(way), ladders_on(way), total_cost(way), treks)
    }
  } by {
    every_way_is_matched(way, hops, ladders, treks)
  }

  treks.filter(trek => trek.end == :shelf).min_by(trek => trek.cost)?.hops
}

// Adds each trek that's a hop longer than this one, unless one that's as good is known.
fn go_on(trek: Trek, hops: [Hop], limit: Int, edit treks: List<Trek>) {
  proved require trek.is_real(hops, limit) and every known in treks { known.is_real(hops, limit) }
  claim every known in treks { known.is_real(hops, limit) }
  claim treks.size >= (old treks).size
    and every i, known in old treks { identical(treks[i], known) }
  claim trek.is_followed(hops, limit, treks)

  for hop in hops {
    if hop.from != trek.end { continue }
    (ladders, cost) = (trek.ladders + hop.ladders, trek.cost + hop.cost)
    if ladders > limit or is_matched(hop.to, ladders, cost, treks) { continue }
    treks.push(Trek { hops: trek.hops + [hop], end: hop.to, ladders, cost })
  }
}

fn is_matched(end: Ground, ladders: Int, cost: Int, treks: [Trek]) -> Bool {
  treks.any(trek => trek.ladders <= ladders and trek.cost <= cost and trek.end == end)
}

spec fn Trek.is_real(self, hops: [Hop], limit: Int) -> Bool {
  is_way(@hops, hops)
    and (@end, @ladders, @cost) == (end_of(@hops), ladders_on(@hops), total_cost(@hops))
    and (@hops.is_empty() or @ladders <= limit)
}

// Wherever one more hop could take it, a trek that's as good is known.
spec fn Trek.is_followed(self, hops: [Hop], limit: Int, treks: [Trek]) -> Bool {
  every hop in hops {
    if hop.from == @end and @ladders + hop.ladders <= limit {
      has_match(hop.to, @ladders + hop.ladders, @cost + hop.cost, treks)
    }
  }
}

spec fn has_match(end: Ground, ladders: Int, cost: Int, treks: [Trek]) -> Bool {
  any trek in treks {
    trek.ladders <= ladders and trek.cost <= cost and trek.end == end
  }
}

proof fn every_way_is_matched(way: [Hop], hops: [Hop], limit: Int, treks: [Trek]) {
  require has_match(:moraine, 0, 0, treks)
  require every trek in treks { trek.is_followed(hops, limit, treks) }
  require is_way(way, hops), ladders_on(way) <= limit
  claim has_match(end_of(way), ladders_on(way), total_cost(way), treks)

  if way.size > 0 {
    every_way_is_matched(way[..way.size - 1], hops, limit, treks)
  }
}
