// Keeps its own list of the ladders that the player has asked base camp for, and works out what
// has to become of each.
import ../ladders/icefall { Icefall }
import ../ladders/site { Gap }
import ../porters/chart { foot_to_head, is_stormy }
import ./base_camp { OffMoraine }
import ./season { Mishap, Season }

// What has to come up for the checks to have been put to use.
pub type Outcome =
  | refused
  | asked_again
  | canceled
  | replaced_order
  | replaced_by_order
  | held_up_by_porter
  | held_up_by_gale
  | dropped
  | stored

// `ticks_waited` has an entry for each request.
pub type Requests {
  ticks_waited: Map<Gap, Int> = Map(),
  pub readonly outcomes: Set<Outcome> = Set(),
}

pub fn Requests.new() -> Requests { Requests {} }

pub fn Requests.ask(edit self, gap: Gap, edit season: Season) {
  link = foot_to_head(season.icefall.bridges[gap], season.icefall, season.icefall.tick)
  if link.from.ground != :moraine and link.to.ground != :moraine {
    expect season.have_collected(gap) fails OffMoraine {}
    @outcomes.add(:refused)
    return
  }

  others = season.keeper.orders.filter(order => order.gap != gap)
  if others != season.keeper.orders { @outcomes.add(:replaced_order) }
  if @ticks_waited.has(gap) { @outcomes.add(:asked_again) }
  expect season.have_collected(gap) succeeds
  expect season.keeper.orders == others
  @ticks_waited[gap] = 0
}

pub fn Requests.cancel(edit self, gap: Gap, edit season: Season) {
  season.cancel(gap)
  if @ticks_waited.swap_remove(gap) is not none { @outcomes.add(:canceled) }
}

// Call this before every tick. Returns the ladders that base camp has to take in it.
pub fn Requests.due_next(edit self, season: Season) -> List<Gap> {
  for order in season.keeper.orders {
    if @ticks_waited.swap_remove(order.gap) is not none { @outcomes.add(:replaced_by_order) }
  }

  tick = season.icefall.tick + 1
  var due = List<Gap>()
  for gap in @ticks_waited.keys() {
    bridge = season.icefall.bridges[gap]
    @ticks_waited[gap] += 1
    if @ticks_waited[gap] < 80 or bridge.loose_since == tick - 640 { continue }
    if is_stormy(:gale, season.icefall, tick) {
      @outcomes.add(:held_up_by_gale)
    } else if bridge.crossing is some(crossing) and tick < crossing.ends {
      @outcomes.add(:held_up_by_porter)
    } else {
      due.push(gap)
    }
  }

  due
}

// Call this after every tick. The store gains just what was due, unless the keeper is using it,
// and there's a message for each ladder that the glacier took first.
pub fn Requests.check(edit self, before: Icefall, due: [Gap], season: Season, mishaps: [Mishap]) {
  if season.keeper.activity is not (:fetching | :stowing) {
    expect season.icefall.stored == before.stored + due.sum(gap => before.bridges[gap].ladders())
  }

  gone = @ticks_waited.keys().filter(gap => not season.icefall.bridges.has(gap))
  expect mishaps.count(mishap => mishap == :collection_dropped) == gone.size - due.size
  for gap in gone {
    @ticks_waited.swap_remove(gap)
    @outcomes.add(if due.has(gap) { :stored } else { :dropped })
  }

  expect Set.of(season.base_camp.asked_at.keys()) == Set.of(@ticks_waited.keys())
}
