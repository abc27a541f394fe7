// The ice, the weather and every ladder, at one tick. Only this module can move a ladder or put a
// porter on one.
import ../ice/calendar { ticks_per_hour }
import ../ice/glacier { Glacier }
import ../ice/point { Point }
import ../ice/weather { Weather }
import ./bridge { Bridge, Crossing, Porter, times_on }
import ./sag { Pack }
import ./seat { Ends, Seat }
import ./site { Gap, Rig }

part comparisons, creep

pub const ladder_count = 7
pub const most_carried = 3

// Why a move can't be made.
pub type Refusal =
  | occupied
  | no_ladder_there
  | already_bridged
  | no_foothold
  | bears_nobody
  | none_in_hand
  | hands_full
  | no_snow
  | gale

pub type Icefall {
  pub readonly glacier: Glacier,
  pub readonly weather: Weather,
  pub readonly tick: Int = 0,
  pub readonly bridges: Map<Gap, Bridge> = Map(),
  pub readonly carried: Int = most_carried,
  pub readonly stored: Int = ladder_count - most_carried,
  pub readonly lost: Int = 0,
}
  // Every ladder is placed, carried, stored or lost, and the total never changes.
  claim ladders_in(@bridges.values()) + @carried + @stored + @lost == ladder_count
  claim 0 <= @carried <= most_carried and @stored >= 0 and @lost >= 0 and @tick >= 0
  // Nobody is ever on a ladder that has slipped, or that can't bear them in the weather.
  claim every _, bridge in @bridges { bridge.is_safe_from(@glacier, @weather, @tick) }
  claim every gap, bridge in @bridges { bridge.seat.gap == gap }
  // Otherwise a ladder could be counted as bearing a porter who would bend it past the limit.
  claim every _, bridge in @bridges { bridge.slack >= 0 and bridge.snow >= 0 }
  // No ladder hangs loose for as long as 16 hours.
  claim every _, bridge in @bridges {
    if bridge.loose_since is some(since) { since <= @tick < since + 16 * ticks_per_hour }
  }
  // An occupied ladder can't be lifted, and only the passing of time loses one.
  claim every method except [creep] {
    @spares_porters_of(old self) and @lost == old @lost and @tick == old @tick
  }
  // Only snowfall and sweeping change the snow on a ladder that has a porter on it.
  claim every method except [creep, sweep] {
    every gap, bridge in old @bridges {
      if bridge.is_occupied() { @bridges.get(gap)?.snow == bridge.snow }
    }
  }
  // Moving ladders puts no porter on one, and takes none off.
  claim every method except [creep, board] { @has_porters_of(old self) }
  claim every method {
    identical(@glacier, old @glacier) and identical(@weather, old @weather)
  }
  // No ladder is laid or lifted in a gale.
  claim every method except [creep] {
    if @is_in_gale() { @has_ladders_of(old self) }
  }
  // A newly laid ladder bears at least a light porter.
  claim every method {
    every gap, bridge in @bridges { (old @bridges).has(gap) or @would_hold(bridge, :light) }
  }

pub fn Icefall.new(glacier: Glacier, weather: Weather = Weather {}) -> Icefall {
  Icefall { glacier, weather }
}

pub fn Icefall.is_in_gale(self) -> Bool { @weather.has(:gale, @tick) }

pub fn Icefall.is_gale_forecast(self) -> Bool {
  @weather.forecast(@tick).any(storm => storm.kind == :gale)
}

// Whether this gap has a ladder with an end on the moraine.
pub fn Icefall.is_on_moraine(self, gap: Gap) -> Bool {
  @bridges.get(gap) is some(bridge) and bridge.seat.ends(@glacier, @tick).reaches_moraine()
}

// How things would stand if no gale ever blew.
pub fn Icefall.without_gales(self) -> Icefall {
  claim identical(result.bridges, @bridges) and identical(result.glacier, @glacier)
  claim result.tick == @tick and result.lost == @lost
  claim every tick: Int {
    not result.weather.has(:gale, tick) and result.weather.snow_by(tick) == @weather.snow_by(tick)
  }

  Icefall { ..self, weather: @weather.without_gales() }
}

pub fn Icefall.placed(self) -> Int {
  claim result + @carried + @stored + @lost == ladder_count

  ladders_in(@bridges.values())
}

fn ladders_in(bridges: [Bridge]) -> Int { bridges.sum(bridge => bridge.ladders()) }

pub fn Icefall.holds_now(self, bridge: Bridge, pack: Pack) -> Bool {
  bridge.holds(pack, @glacier, @weather, @tick, @tick)
}

// Whether a bridge would hold a porter who stepped on now, all the way across, in the
// weather to come.
pub fn Icefall.would_hold(self, bridge: Bridge, pack: Pack) -> Bool {
  claim result == every tick in @tick..@tick + bridge.seat.rig.ticks_to_cross {
    bridge.holds(pack, @glacier, @weather, @tick, tick)
  }

  for tick in @tick..@tick + bridge.seat.rig.ticks_to_cross {
    if not bridge.holds(pack, @glacier, @weather, @tick, tick) { return false }
  }

  true
}

// Takes ladders from the store or leaves them there, to carry as near to `wanted` as it can.
pub fn Icefall.visit_store(edit self, wanted: Int) {
  proved require 0 <= wanted <= most_carried
  claim identical(@bridges, old @bridges)
  claim @carried == min(wanted, old @carried + old @stored)

  spare = @carried + @stored
  @carried = min(wanted, spare)
  @stored = spare - @carried
}

pub fn Icefall.lay(edit self, gap: Gap, rig: Rig) {
  claim @differs_only_at(gap, old self)
  claim if fails { identical(self, old self) } else { @is_newly_laid(gap, rig) }
  claim succeeds
    == (not @is_in_gale()
      and not (old @bridges).has(gap)
      and old @carried >= rig.ladders
      and Seat.fit(@glacier, gap, rig, @tick) is some(seat)
      and (old self).would_hold(Bridge { seat }, :light))

  if @is_in_gale() { fail Refusal.gale }
  if @bridges.has(gap) { fail Refusal.already_bridged }
  if @carried < rig.ladders { fail Refusal.none_in_hand }
  seat = Seat.fit(@glacier, gap, rig, @tick) else fail Refusal.no_foothold
  if not @would_hold(Bridge { seat }, :light) { fail Refusal.bears_nobody }
  @bridges[gap] = Bridge { seat }
  @carried -= rig.ladders
}

// Lifts a bridge and centers it again as `rig`, which may lash a second ladder to it.
pub fn Icefall.reseat(edit self, gap: Gap, rig: Rig) {
  claim @differs_only_at(gap, old self)
  claim if fails { identical(self, old self) } else { @is_newly_laid(gap, rig) }
  claim succeeds
    == (not @is_in_gale()
      and (old @bridges).get(gap) is some(bridge)
      and not bridge.is_occupied()
      and 0 <= old @carried + bridge.ladders() - rig.ladders <= most_carried
      and Seat.fit(@glacier, gap, rig, @tick) is not none)

  carried = @carried + @ladders_to_lift(gap) - rig.ladders
  if carried < 0 { fail Refusal.none_in_hand }
  if carried > most_carried { fail Refusal.hands_full }
  seat = Seat.fit(@glacier, gap, rig, @tick) else fail Refusal.no_foothold
  @bridges[gap] = Bridge { seat }
  @carried = carried
}

pub fn Icefall.salvage(edit self, gap: Gap) {
  claim @differs_only_at(gap, old self)
  claim if fails { identical(self, old self) } else { not @bridges.has(gap) }
  claim succeeds
    == (not @is_in_gale()
      and (old @bridges).get(gap) is some(bridge)
      and not bridge.is_occupied()
      and old @carried + bridge.ladders() <= most_carried)

  carried = @carried + @ladders_to_lift(gap)
  if carried > most_carried { fail Refusal.hands_full }
  @bridges.swap_remove(gap)
  @carried = carried
}

// Takes a bridge straight to the store, without the keeper.
pub fn Icefall.collect(edit self, gap: Gap) {
  claim @carried == old @carried and every other: Gap {
    other == gap or identical(@bridges.get(other), (old @bridges).get(other))
  }

  claim if fails {
    identical(self, old self)
  } else {
    not @bridges.has(gap) and @stored == old @stored + (old @bridges)[gap].ladders()
  }

  claim succeeds
    == (not @is_in_gale() and (old @bridges).get(gap) is some(bridge) and not bridge.is_occupied())

  ladders = @ladders_to_lift(gap)
  @bridges.swap_remove(gap)
  @stored += ladders
}

// Clears a bridge of snow, even if there's a porter on it.
pub fn Icefall.sweep(edit self, gap: Gap) {
  claim @differs_only_at(gap, old self) and @carried == old @carried
  claim succeeds == ((old @bridges).get(gap) is some(bridge) and bridge.snow > 0)
  claim if fails {
    identical(self, old self)
  } else {
    @bridges.get(gap) is some(bridge)
      and identical(bridge, Bridge { ..(old @bridges)[gap], snow: 0 })
  }

  bridge = @bridges.get(gap) else fail Refusal.no_ladder_there
  if bridge.snow == 0 { fail Refusal.no_snow }
  @bridges[gap] = bridge.swept()
}

fn Icefall.ladders_to_lift(self, gap: Gap) -> Int {
  if @is_in_gale() { fail Refusal.gale }
  bridge = @bridges.get(gap) else fail Refusal.no_ladder_there
  if bridge.is_occupied() { fail Refusal.occupied }
  bridge.ladders()
}

// Puts a porter on the end of a bridge that's nearer to `from`. Returns false if they have to wait.
pub fn Icefall.board(edit self, gap: Gap, porter: Porter, from: Point) -> Bool {
  claim @differs_only_at(gap, old self) and @carried == old @carried
  claim result
    == ((old @bridges).get(gap) is some(bridge)
      and not bridge.is_occupied()
      and (old self).would_hold(bridge, porter.pack))
  claim if result {
    @bridges.get(gap) is some(bridge)
      and bridge.crossing is some(crossing)
      and identical(bridge, Bridge { ..(old @bridges)[gap], crossing })
      and crossing.porter == porter
      and crossing.starts == @tick
      and crossing.ends == @tick + bridge.seat.rig.ticks_to_cross
  } else {
    identical(self, old self)
  }

  claim every other: Porter {
    @times_aboard(other)
      == (old self).times_aboard(other) + (if result and other == porter { 1 } else { 0 })
  }

  bridge = @bridges.get(gap) else return false
  if bridge.is_occupied() or not @would_hold(bridge, porter.pack) { return false }
  Ends { foot, head } = bridge.seat.ends(@glacier, @tick)
  crossing = Crossing {
    porter,
    is_from_foot: from.distance_to(foot) < from.distance_to(head),
    starts: @tick,
    ends: @tick + bridge.seat.rig.ticks_to_cross,
  }

  @bridges[gap] = Bridge { ..bridge, crossing }
  true
}
