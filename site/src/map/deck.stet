// The curve along which a ladder is drawn.
import ../ice/glacier { Glacier }
import ../ice/point { Point }
import ../ladders/bridge { Bridge, Crossing }
import ../ladders/sag
import ../ladders/seat { Ends }

// How far a meter of sag moves a point on the map. It's exaggerated so that it can be seen, and
// leans to the side so that it shows on a ladder that runs straight uphill.
const sag_on_map = Point(1.6, 3.2)

// `lip` and `span` are shares of the ladder's length: where it leaves the first block, and how much
// of it is over the crevasse. `dip` is in meters.
pub type Deck { ends: Ends, lip: F64, span: F64?, dip: F64 }

pub fn Deck.new(bridge: Bridge, glacier: Glacier, tick: Int) -> Deck {
  seat = bridge.seat
  ends = seat.ends(glacier, tick)
  lip = glacier.outline(seat.gap.first, tick).distance_out(ends.foot, ends.head - ends.foot)
  span = (if bridge.loose_since is none { seat.span(glacier, tick) } else { none })
    else return Deck { ends, lip, span: none, dip: 0.0 }

  var millimeters = F64(bridge.slack)
  if bridge.crossing is some(crossing) {
    millimeters += F64(sag.sag(span, crossing.porter.pack, snow: bridge.snow))
      * arch(share_crossed(crossing, tick))
  }

  Deck { ends, lip, span: F64(max(span, 1)) / 100.0 / seat.rig.length, dip: millimeters / 1000.0 }
}

// How far a porter is from the ladder's foot, as a share of its length.
pub fn share_crossed(crossing: Crossing, tick: Int) -> F64 {
  progress = F64(tick - crossing.starts) / F64(crossing.ends - crossing.starts)
  if crossing.is_from_foot { progress } else { 1.0 - progress }
}

pub fn Deck.point_at(self, share: F64) -> Point {
  straight = @ends.foot.mix(@ends.head, share)
  if @span is some(span) {
    return straight + sag_on_map * @dip * arch((share - @lip) / span)
  }

  if share <= @lip or @ends.is_in_rubble() { return straight }

  // A ladder that has slipped tips down into the crevasse.
  overhang = share - @lip
  @ends.foot.mix(@ends.head, @lip + overhang * 0.85) + Point(1.3, 0.4) * overhang
}

// The direction of the rungs.
pub fn Deck.across(self) -> Point { (@ends.head - @ends.foot).unit().turned(Point(0.0, 1.0)) }

// Rises from 0 at each end to 1 in the middle.
fn arch(share: F64) -> F64 { max(4.0 * share * (1.0 - share), 0.0) }
