// Finds the best line from the moraine to the shelf that so many ladders can make.
import ../ladders/sag { Pack }
import ../ladders/site { Gap }
import ../porters/ground { Ground }
import ./order { Job }

// A step from one piece of ground to another. `gap` is none for a ramp, and `job` is what the
// keeper would have to do there first. `ladders` counts those that are laid already.
pub data Hop {
  from: Ground,
  to: Ground,
  gap: Gap? = none,
  job: Job? = none,
  ladders: Size = 0,
  heaviest: Pack = :heavy,
  cost: Size,
}

// Some hops that lead on from the moraine, with where they end and their totals.
type Trek { hops: List<Hop> = [], end: Ground = :moraine, ladders: Int = 0, cost: Int = 0 }

fn Hop.bears(self, pack: Pack) -> Bool { pack.kilograms <= @heaviest.kilograms }

// The cheapest of the lines that bear the heaviest pack that any does.
pub fn best_line(hops: [Hop], ladders: Int) -> List<Hop>? {
  line_for(:heavy, hops, ladders)
    else line_for(:medium, hops, ladders)
    else line_for(:light, hops, ladders)
}

// Whether any number of ladders would do.
pub fn has_line(hops: [Hop]) -> Bool { cheapest_line(hops, Int.max_value()) is not none }

fn line_for(pack: Pack, hops: [Hop], ladders: Int) -> List<Hop>? {
  cheapest_line(hops.filter(hop => hop.bears(pack)), ladders)
}

fn cheapest_line(hops: [Hop], ladders: Int) -> List<Hop>? {
  way = try cheapest_way(hops, ladders)
  (one, other) = find_clash(way) else return way

  // Every line does without one of the two.
  [one, other]
    .filter_map(dropped => cheapest_line(hops.filter(hop => hop != dropped), ladders))
    .min_by(line => line.sum(hop => hop.cost))
}

// Reseating or lashing a ladder can move its end onto a bank, but it can't lie both ways at once.
fn Hop.clashes_with(self, other: Hop) -> Bool { @gap == other.gap and @job != other.job }

fn find_clash(way: [Hop]) -> (Hop, Hop)? {
  for one in way {
    for other in way {
      if one.clashes_with(other) { return (one, other) }
    }
  }

  none
}

// A dearer trek to the same ground has to be kept if it takes fewer ladders, since the cheaper one
// may run out of them further up.
fn cheapest_way(hops: [Hop], ladders: Int) -> List<Hop>? {
  var treks: List<Trek> = [Trek {}], done = 0
  while done < treks.size {
    go_on(copy treks[done], hops, ladders, edit treks)
    done += 1
  }

  treks.filter(trek => trek.end == :shelf).min_by(trek => trek.cost)?.hops
}

// Adds each trek that's a hop longer than this one, unless one that's as good is known.
fn go_on(trek: Trek, hops: [Hop], limit: Int, edit treks: List<Trek>) {
  for hop in hops {
    if hop.from != trek.end { continue }
    (ladders, cost) = (trek.ladders + hop.ladders, trek.cost + hop.cost)
    if ladders > limit or is_matched(hop.to, ladders, cost, treks) { continue }
    treks.push(Trek { hops: trek.hops + [hop], end: hop.to, ladders, cost })
  }
}

fn is_matched(end: Ground, ladders: Int, cost: Int, treks: [Trek]) -> Bool {
  treks.any(trek => trek.ladders <= ladders and trek.cost <= cost and trek.end == end)
}
