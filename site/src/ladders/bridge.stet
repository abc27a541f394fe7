// A ladder, or two lashed together, that has been laid over a crevasse.
import ../ice/calendar { ticks_per_hour }
import ../ice/glacier { Glacier }
import ./sag { Pack }
import ./seat { Seat }

// A ladder that has come loose hangs by its stake for this long, and is then lost.
pub const hours_to_fall = 16

// `slack` is the millimeters of sag that past crossings have left behind.
pub data Bridge { seat: Seat, slack: Int = 0, loose_since: Int? = none, crossing: Crossing? = none }

pub data Porter { id: Int, pack: Pack }

// A porter who is on a bridge from the tick `starts` to the tick `ends`.
pub data Crossing { porter: Porter, is_from_foot: Bool, starts: Int, ends: Int }

pub fn Bridge.ladders(self) -> Int { @seat.rig.ladders }
pub fn Bridge.is_occupied(self) -> Bool { @crossing is not none }
pub fn Bridge.falls_at(self) -> Int? { (try @loose_since) + hours_to_fall * ticks_per_hour }
pub fn Bridge.has_fallen_by(self, tick: Int) -> Bool { @falls_at() is some(fall) and fall <= tick }

// How many of these bridges the porter is on.
pub spec fn times_on(bridges: [Bridge], porter: Porter) -> Int {
  bridges.count(bridge => bridge.crossing?.porter == porter)
}

// Whether it rests on ice at both ends, and can bear a porter with this pack. One that has come
// loose has tipped into the crevasse, so it doesn't hold even if that closes again.
pub fn Bridge.holds(self, pack: Pack, glacier: Glacier, tick: Int) -> Bool {
  claim result
    == (@loose_since is none
      and @seat.rests(glacier, tick)
      and @slack + sag.sag(@seat.span(glacier, tick) else 0, pack) <= 300)

  @loose_since is none
    and @seat.span(glacier, tick) is some(span)
    and @slack <= sag.limit - sag.sag(span, pack)
}

// Whoever is on it will be held up at every tick until they step off.
pub spec fn Bridge.is_safe_from(self, glacier: Glacier, now: Int) -> Bool {
  opaque

  crossing = @crossing else return true
  now < crossing.ends
    and every tick in now..crossing.ends { @holds(crossing.porter.pack, glacier, tick) }
}

// The crossing, unless it's over by `tick`.
pub spec fn Bridge.crossing_at(self, tick: Int) -> Crossing? {
  if @crossing is some(crossing) and tick < crossing.ends { @crossing } else { none }
}

// The bridge as it is at `tick`, given how it was a tick before.
pub fn Bridge.aged(self, glacier: Glacier, tick: Int) -> Bridge {
  claim identical(result.seat, @seat)

  // It comes loose just when it stops resting on the ice, and then stays loose.
  claim result.loose_since
    == if @loose_since is none and not @seat.rests(glacier, tick) {
      some(tick)
    } else {
      @loose_since
    }

  claim if @is_safe_from(glacier, tick - 1) { result.is_safe_from(glacier, tick) }
  claim result.crossing == @crossing_at(tick)

  // It never tightens by itself, and only a crossing stretches it, by a fortieth of its sag.
  claim result.slack >= @slack
  claim result.slack - @slack == match (@crossing, @seat.span(glacier, tick)) {
    (some(over), some(width)) if over.ends <= tick => sag.sag(width, over.porter.pack) / 40
    else => 0
  }

  span = @seat.span(glacier, tick)
  var next = self
  if @crossing is some(crossing) and crossing.ends <= tick {
    next.crossing = none
    if span is some(length) { next.slack += sag.stretch(length, crossing.porter.pack) }
  }

  if span is none and @loose_since is none { next.loose_since = tick }
  next
}
