// What the player is told about a bridge, or about one that they might lay.
import ../ice/calendar { last_tick, ticks_per_hour }
import ../ice/glacier { Glacier }
import ../ice/valley
import ../ladders/bridge { Bridge }
import ../ladders/icefall { Icefall }
import ../ladders/sag { Pack }
import ../ladders/seat { Seat, Span }
import ../porters/ground { Ground }
import ../porters/route { Link }
import ../porters/trail
import ./order { Job, Order, bridge_after }

pub const hours_foreseen = 72

// A bridge that will come loose in fewer hours than this is flagged.
pub const hours_of_warning = 12

// The hours are whole ones that are sure to pass first.
pub type Fate = lasts | slips(hours: Int) | meets_rubble(hours: Int)

pub type Outlook = resting(span: Span, heaviest: Pack?, fate: Fate) | loose(hours_left: Int)

pub fn Outlook.of(bridge: Bridge, icefall: Icefall) -> Outlook {
  if bridge.falls_at() is some(fall) { return :loose((fall - icefall.tick) / ticks_per_hour) }
  span = bridge.seat.span(icefall.glacier, icefall.tick)
    else panic("a bridge that isn't loose has a span")
  :resting(
    span,
    Pack.all.last_where(pack => icefall.would_hold(bridge, pack)),
    fate_of(bridge.seat, icefall),
  )
}

// The outlook for the bridge that an order would leave, if it were carried out now.
pub fn Outlook.after(order: Order, icefall: Icefall) -> Outlook? {
  Outlook.of(try order.preview(icefall), icefall)
}

fn fate_of(seat: Seat, icefall: Icefall) -> Fate {
  (glacier, now) = (icefall.glacier, icefall.tick)
  slip = foresee(now, tick => seat.span(glacier, tick) is none) else return :lasts
  hours = hours_between(now, slip)
  if seat.ends(glacier, slip).is_in_rubble() { :meets_rubble(hours) } else { :slips(hours) }
}

// The hours until it comes loose, or if it has, until it falls.
pub fn Outlook.hours_left(self) -> Int? {
  match self {
    :loose(hours) | :resting(_, _, :slips(hours) | :meets_rubble(hours)) => hours
    :resting(_, _, :lasts) => none
  }
}

// The hours that are left to act in, if the bridge needs attention.
pub fn Outlook.countdown(self) -> Int? {
  hours = try @hours_left()
  if self is :loose(_) or hours < hours_of_warning { hours } else { none }
}

// For a ramp or a ladder onto the shelf, the whole hours until the ice under it breaks away, if
// that's foreseen. With a job, the ladder is taken as that would leave it.
pub fn hours_until_break(link: Link, icefall: Icefall, job: Job? = none) -> Int? {
  (:block(_), :shelf) = (link.from.ground, link.to.ground) else return none
  (glacier, now) = (icefall.glacier, icefall.tick)
  parting = match link.ladder {
    none => foresee(now, tick => not is_joined_to_shelf(link.from.ground, glacier, tick))
    some(gap) => {
      seat = bridge_after(job, gap, icefall)?.seat else panic("the ladder is laid or could be")
      foresee(now, tick => not leads_to_shelf(seat, glacier, tick))
    }
  }

  hours_between(now, try parting)
}

// A ladder is carried off the shelf in time, and then leads there only by way of a ramp.
fn leads_to_shelf(seat: Seat, glacier: Glacier, tick: Int) -> Bool {
  link = trail.ladder_link(seat.gap, seat.ends(glacier, tick))
  [link.from, link.to].any(end => is_joined_to_shelf(end.ground, glacier, tick))
}

fn is_joined_to_shelf(ground: Ground, glacier: Glacier, tick: Int) -> Bool {
  :block(block) = ground else return ground == :shelf
  trail.ramp_at(glacier.outline(block, tick), valley.shelf_edge) is not none
}

// The first tick after `now` at which something happens, if that's within the hours foreseen. It
// would take too long to try them all. But blocks only change course on the hour, so a crevasse
// that opens and closes again is at its widest then.
fn foresee(now: Int, happens_at: fn(Int) -> Bool) -> Int? {
  horizon = min(now + hours_foreseen * ticks_per_hour, last_tick)
  for hour in now / ticks_per_hour..horizon.ceil_div(ticks_per_hour) {
    (start, end) = (max(hour * ticks_per_hour, now), min((hour + 1) * ticks_per_hour, horizon))
    if not happens_at(end) { continue }
    for tick in start + 1..=end {
      if happens_at(tick) { return tick }
    }
  }

  none
}

fn hours_between(now: Int, later: Int) -> Int { (later - now - 1) / ticks_per_hour }
