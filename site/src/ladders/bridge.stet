// A ladder, or two lashed together, that has been laid over a crevasse.
import ../ice/calendar { ticks_per_hour }
import ../ice/glacier { Glacier }
import ../ice/weather { Weather }
import ./sag { Pack }
import ./seat { Seat, Span }

// A ladder that has come loose hangs by its stake for this long, and is then lost.
pub const hours_to_fall = 16

// `slack` is the millimeters of sag that past crossings have left behind, and `snow` is the
// kilograms that lie on it.
pub data Bridge {
  seat: Seat,
  slack: Int = 0,
  snow: Int = 0,
  loose_since: Int? = none,
  crossing: Crossing? = none,
}

pub data Porter { id: Int, pack: Pack }

// A porter who is on a bridge from the tick `starts` to the tick `ends`.
pub data Crossing { porter: Porter, is_from_foot: Bool, starts: Int, ends: Int }

pub fn Bridge.ladders(self) -> Int { @seat.rig.ladders }
pub fn Bridge.is_occupied(self) -> Bool { @crossing is not none }
pub fn Bridge.swept(self) -> Bridge { Bridge { ..self, snow: 0 } }
pub fn Bridge.falls_at(self) -> Int? { (try @loose_since) + hours_to_fall * ticks_per_hour }
pub fn Bridge.has_fallen_by(self, tick: Int) -> Bool { @falls_at() is some(fall) and fall <= tick }

// How many of these bridges the porter is on.
pub spec fn times_on(bridges: [Bridge], porter: Porter) -> Int {
  bridges.count(bridge => bridge.crossing?.porter == porter)
}

// Whether it would stay within its limit under this pack, with so much more snow than it has.
pub fn Bridge.bears(self, pack: Pack, span: Span, is_gale: Bool, new_snow: Int = 0) -> Bool {
  @slack <= sag.limit(@seat.rig, is_gale) - sag.sag(span, pack, snow: @snow + new_snow)
}

// The heaviest pack that it would bear in a gale, with the slack and the snow that it has.
pub fn Bridge.heaviest_in_gale(self, span: Span) -> Pack? {
  Pack.all.last_where(pack => @bears(pack, span, true))
}

// Whether at `tick` it rests on ice at both ends and can bear a porter with this pack, if it's left
// as it is `now`. One that has come loose has tipped into the crevasse, so it doesn't hold even if
// that closes again.
pub fn Bridge.holds(
  self,
  pack: Pack,
  glacier: Glacier,
  weather: Weather,
  now: Int,
  tick: Int,
) -> Bool {
  proved require 0 <= now <= tick
  spec kilograms = pack.kilograms + @snow + weather.snow_by(tick) - weather.snow_by(now)
  spec limit = if @seat.rig == :single and weather.has(:gale, tick) { 150 } else { 300 }
  claim result
    == (@loose_since is none
      and @seat.rests(glacier, tick)
      and @seat.span(glacier, tick) is some(width)
      and @slack + kilograms * width * width / 80_000 <= limit)

  @loose_since is none
    and @seat.span(glacier, tick) is some(span)
    and @bears(pack, span, weather.has(:gale, tick), new_snow: weather.snow_between(now, tick))
}

// Whoever is on it will be held up at every tick until they step off.
pub spec fn Bridge.is_safe_from(self, glacier: Glacier, weather: Weather, now: Int) -> Bool {
  opaque

  crossing = @crossing else return true
  now < crossing.ends and every tick in now..crossing.ends {
    @holds(crossing.porter.pack, glacier, weather, now, tick)
  }
}

// The crossing, unless it's over by `tick`.
pub spec fn Bridge.crossing_at(self, tick: Int) -> Crossing? {
  if @crossing is some(crossing) and tick < crossing.ends { @crossing } else { none }
}

// The bridge as it is at `tick`, given how it was a tick before.
pub fn Bridge.aged(self, glacier: Glacier, weather: Weather, tick: Int) -> Bridge {
  proved require tick > 0
  claim identical(result.seat, @seat)

  // It comes loose just when it stops resting on the ice, and then stays loose.
  claim result.loose_since
    == if @loose_since is none and not @seat.rests(glacier, tick) {
      some(tick)
    } else {
      @loose_since
    }

  claim if @is_safe_from(glacier, weather, tick - 1) { result.is_safe_from(glacier, weather, tick) }
  claim result.crossing == @crossing_at(tick)

  // It never tightens by itself, and only a crossing stretches it, by a fortieth of the sag
  // from the porter alone.
  claim result.slack >= @slack
  claim result.slack - @slack == match (@crossing, @seat.span(glacier, tick)) {
    (some(over), some(width)) if over.ends <= tick => sag.sag(width, over.porter.pack) / 40
    else => 0
  }

  // It gains 15 kg as each hour of snowfall ends, and never loses any by itself.
  claim result.snow - @snow
    == if tick % ticks_per_hour == 0 and weather.has(:snowfall, tick - 1) { 15 } else { 0 }

  span = @seat.span(glacier, tick)
  var next = self
  next.snow += weather.snow_between(tick - 1, tick)
  if @crossing is some(crossing) and crossing.ends <= tick {
    next.crossing = none
    if span is some(length) { next.slack += sag.stretch(length, crossing.porter.pack) }
  }

  if span is none and @loose_since is none { next.loose_since = tick }
  next
}
