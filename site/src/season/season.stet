// One whole game: the ice and its ladders, the porters, the keeper and base camp.
import ../ice/calendar { last_tick, ticks_per_hour }
import ../ice/glacier { Glacier }
import ../ice/valley
import ../ice/weather { Weather }
import ../ladders/bridge { Porter, times_on }
import ../ladders/icefall { Icefall, Refusal }
import ../ladders/seat { Ends }
import ../ladders/site { Gap }
import ../porters/caravan { Caravan }
import ./base_camp { BaseCamp, OffMoraine }
import ./film { Frame }
import ./keeper { Keeper }
import ./order { Order }

pub type Mishap = came_loose | lost(ladders: Int) | gave_up(Refusal) | collection_dropped

pub type Season {
  pub readonly icefall: Icefall,
  pub readonly caravan: Caravan = Caravan(),
  pub readonly keeper: Keeper = Keeper(),
  pub readonly base_camp: BaseCamp = BaseCamp(),
  pub readonly film: List<Frame>,
}
  // Every porter who has arrived is in just one place, with the pack that they brought: on foot, on
  // a ladder, at the high camp or gone home. Nobody else is anywhere.
  claim every porter: Porter {
    @caravan.times_missing(porter) == @icefall.times_aboard(porter)
  }
  // Whatever the player orders, no ladder is moved or lost while a porter is on it.
  claim every method { @icefall.keeps_crossings_of(old @icefall) }
  // Whatever the player orders, no ladder is laid or lifted in a gale.
  claim every method {
    if @icefall.is_in_gale() { @icefall.has_only_lost_from(old @icefall) }
  }
  // A ladder that's waiting to be collected is still there, and the keeper has no order for it.
  claim every gap, _ in @base_camp.asked_at {
    @icefall.bridges.has(gap) and not @keeper.has_order_at(gap)
  }
  // Only the player asks for a collection, and nothing brings one forward.
  claim every method except [have_collected] {
    every gap, asked in @base_camp.asked_at { (old @base_camp).asked_at.get(gap) == asked }
  }
  // No ladder leaves the map unless the glacier takes it, the keeper had an order for it, or the
  // player asked to have it collected at least two hours ago.
  claim every method {
    every gap, bridge in (old @icefall).bridges {
      @icefall.bridges.has(gap)
        or bridge.has_fallen_by(@icefall.tick)
        or (old @keeper).has_order_at(gap)
        or (old @base_camp).is_due(gap, @icefall.tick)
    }
  }

pub fn Season.new(glacier: Glacier, weather: Weather = Weather {}) -> Season {
  icefall = Icefall(glacier, weather: weather)
  Season { icefall, film: [Frame(icefall, Caravan())] }
}

pub fn Season.is_over(self) -> Bool { @icefall.tick >= last_tick }

// How many orders the player is waiting for, from the keeper or from base camp.
pub fn Season.orders_pending(self) -> Int { @keeper.orders.size + @base_camp.asked_at.size }

// A gap has one order at most, whether it's for the keeper or for base camp.
pub fn Season.give(edit self, order: Order) {
  claim not @base_camp.is_collecting(order.gap)

  @base_camp.cancel(order.gap)
  @keeper.give(order)
}

pub fn Season.have_collected(edit self, gap: Gap) {
  claim succeeds
    == (@icefall.bridges.get(gap) is some(bridge)
      and bridge.seat.ends(@icefall.glacier, @icefall.tick) is Ends { foot, head }
      and (foot.y >= valley.moraine_edge or head.y >= valley.moraine_edge))
  claim if fails {
    identical(self, old self)
  } else {
    @base_camp.asked_at.get(gap) == @icefall.tick
  }

  claim every other: Gap {
    other == gap or @base_camp.asked_at.get(other) == (old @base_camp).asked_at.get(other)
  }

  if not @icefall.is_on_moraine(gap) { fail OffMoraine {} }
  @keeper.cancel(gap)
  @base_camp.ask(gap, @icefall.tick)
}

pub fn Season.cancel(edit self, gap: Gap) {
  claim not @base_camp.is_collecting(gap)

  @keeper.cancel(gap)
  @base_camp.cancel(gap)
}

// Runs one tick, and returns what went wrong in it.
pub fn Season.advance(edit self) -> ignorable List<Mishap> {
  if @is_over() { return [] }
  lost_before = @icefall.lost
  crossed = @icefall.creep()
  prove @icefall.has_only_lost_from(old @icefall)
  for at, bridge in crossed {
    invariant every porter: Porter {
      @caravan.times_missing(porter)
        == @icefall.times_aboard(porter) + times_on(crossed[at..], porter)
    }

    @caravan.step_off(bridge, @icefall)
  }

  // Base camp and the keeper act between one porter's stepping off and the next one's stepping on.
  // Otherwise a busy ladder could never be collected or mended.
  dropped = @base_camp.advance(edit @icefall)
  refusal = @keeper.advance(edit @icefall)
  @caravan.advance(edit @icefall)
  if @icefall.tick % ticks_per_hour == 0 { @film.push(Frame(@icefall, @caravan)) }

  var mishaps = List<Mishap>()
  if @icefall.bridges.any((_, bridge) => bridge.loose_since == @icefall.tick) {
    mishaps.push(:came_loose)
  }

  if @icefall.lost > lost_before { mishaps.push(:lost(@icefall.lost - lost_before)) }
  for _ in 0..dropped { mishaps.push(:collection_dropped) }
  if refusal is some(reason) { mishaps.push(:gave_up(reason)) }
  mishaps
}
