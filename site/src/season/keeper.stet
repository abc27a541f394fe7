// The keeper works through the player's orders in turn. With a rope and no load, the keeper needs
// no ladder to get about, but climbing through a crevasse is slow.
import ../ice/point { Point }
import ../ice/valley
import ../ladders/icefall { Icefall, Refusal, most_carried }
import ../ladders/site { Gap, Site }
import ../porters/ground { Ground }
import ./order { Order }

// Meters a tick.
const stride = 0.42
const stride_in_crevasse = 0.22

pub type Activity =
  | resting
  | fetching
  | stowing
  | walking
  | working(ticks: Int)
  | waiting_for_porter
  | waiting_out_gale

// The ticks of work that had been done at a gap when a gale stopped it.
type HalfDone { gap: Gap, ticks: Int }

pub type Keeper {
  pub readonly position: Point = valley.ladder_store,
  pub readonly activity: Activity = :resting,
  pub readonly orders: List<Order> = [],
  pub readonly is_in_crevasse: Bool = false,
  half_done: HalfDone? = none,
}

pub fn Keeper.new() -> Keeper { Keeper {} }

pub fn Keeper.order_at(self, gap: Gap) -> Order? { @orders.first_where(order => order.gap == gap) }
pub spec fn Keeper.has_order_at(self, gap: Gap) -> Bool { @orders.any(order => order.gap == gap) }

// A gap has one order at most, so a new one replaces the old.
pub fn Keeper.give(edit self, order: Order) {
  @cancel(order.gap)
  @orders.push(order)
}

pub fn Keeper.cancel(edit self, gap: Gap) {
  if @orders.first()?.gap == gap { @activity = :resting }
  if @half_done?.gap == gap { @half_done = none }
  @orders.retain(order => order.gap != gap)
}

// Returns the reason, if the keeper has had to give up on an order.
pub fn Keeper.advance(edit self, edit icefall: Icefall) -> Refusal? {
  claim icefall.has_porters_of(old icefall) and icefall.spares_porters_of(old icefall)
  claim if icefall.is_in_gale() { icefall.has_ladders_of(old icefall) }

  // The keeper leaves alone any gap that has no order, and makes up no orders.
  claim every gap: Gap {
    (old self).has_order_at(gap)
      or (not @has_order_at(gap)
        and identical(icefall.bridges.get(gap), (old icefall).bridges.get(gap)))
  }

  @ride_ice(icefall)
  if icefall.is_in_gale() { @put_off_all_but_sweeps() }
  order = copy @orders.first() else {
    @stand_aside(icefall)
    return none
  }

  @work_on(order, edit icefall) catch refusal {
    @cancel(order.gap)
    return refusal
  }

  none
}

fn Keeper.put_off_all_but_sweeps(edit self) {
  if @orders.first() is some(order) and order.job != :sweep {
    if @ticks_worked() > 0 {
      @half_done = HalfDone { gap: order.gap, ticks: @ticks_worked() }
    }

    @activity = :waiting_out_gale
  }

  @orders.sort_by(order => order.job != :sweep)
}

// With nothing to do, the keeper climbs out of any crevasse, and stands well back from the ladders.
fn Keeper.stand_aside(edit self, icefall: Icefall) {
  match Ground.at(@position, icefall.glacier, icefall.tick) {
    none => @walk_to(valley.ladder_store)
    some(:block(block)) => @walk_to(icefall.glacier.pose(block, icefall.tick).center)
    some(:moraine | :shelf) => return
  }
}

fn Keeper.work_on(edit self, order: Order, edit icefall: Icefall) {
  if order.is_wasteful(icefall) { fail Refusal.bears_nobody }
  needed = order.ladders_needed(icefall)
  if needed > icefall.carried + icefall.stored { fail Refusal.none_in_hand }

  if icefall.is_in_gale() and order.job != :sweep {
    if @is_in_crevasse { @stand_aside(icefall) }
  } else if needed > icefall.carried {
    @activity = :fetching
    if @walk_to(valley.ladder_store) { icefall.visit_store(most_carried) }
  } else if icefall.carried - needed > most_carried {
    @activity = :stowing
    if @walk_to(valley.ladder_store) { icefall.visit_store(most_carried + needed) }
  } else if not @walk_to(workplace(order.gap, icefall)) {
    @activity = :walking
  } else {
    @work_at_gap(order, edit icefall)
  }
}

fn Keeper.work_at_gap(edit self, order: Order, edit icefall: Icefall) {
  if @half_done is some(earlier) and earlier.gap == order.gap {
    @activity = :working(earlier.ticks)
    @half_done = none
  }

  if @ticks_worked() < order.job.ticks {
    @activity = :working(@ticks_worked() + 1)
  } else if order.job != :sweep and icefall.bridges.get(order.gap)?.is_occupied() == true {
    @activity = :waiting_for_porter
  } else {
    order.carry_out(edit icefall)
    @cancel(order.gap)
  }
}

pub fn Keeper.ticks_needed(self) -> Int { @orders.first()?.job.ticks else 0 }

pub fn Keeper.ticks_worked(self) -> Int {
  match @activity {
    :resting | :fetching | :stowing | :walking | :waiting_out_gale => 0
    :working(ticks) => ticks
    :waiting_for_porter => @ticks_needed()
  }
}

// The keeper works from a step behind the lip.
fn workplace(gap: Gap, icefall: Icefall) -> Point {
  center = icefall.glacier.pose(gap.first, icefall.tick).center
  Site(icefall.glacier, gap, icefall.tick).near.step_toward(center, 1.2)
}

fn Keeper.walk_to(edit self, goal: Point) -> ignorable Bool {
  @position = @position.step_toward(goal, if @is_in_crevasse { stride_in_crevasse } else { stride })
  @position == goal
}

// Moves the keeper as far as the ground underfoot has moved in the last tick.
fn Keeper.ride_ice(edit self, icefall: Icefall) {
  (glacier, tick) = (icefall.glacier, icefall.tick)
  underfoot = Ground.at(@position, glacier, tick - 1)
  @is_in_crevasse = underfoot is none
  ground = underfoot else return
  @position = ground.pose(glacier, tick).to_map(ground.pose(glacier, tick - 1).to_local(@position))
}
