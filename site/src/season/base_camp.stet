// The people at base camp fetch ladders from the moraine when the player asks, without the keeper.
import ../ice/calendar { ticks_per_hour }
import ../ladders/icefall { Icefall }
import ../ladders/site { Gap }

pub const hours_to_collect = 2

// Base camp was asked for a ladder that has no end on the moraine.
pub data OffMoraine {}

// The ladders that are waiting to be collected, each with the tick at which it was asked for.
pub type BaseCamp { pub readonly asked_at: Map<Gap, Int> = Map() }

pub fn BaseCamp.new() -> BaseCamp { BaseCamp {} }

pub fn BaseCamp.is_collecting(self, gap: Gap) -> Bool { @asked_at.has(gap) }
pub fn BaseCamp.ask(edit self, gap: Gap, tick: Int) { @asked_at[gap] = tick }
pub fn BaseCamp.cancel(edit self, gap: Gap) { @asked_at.swap_remove(gap) }

// The ladder at this gap was asked for, at least two hours before `tick`.
pub spec fn BaseCamp.is_due(self, gap: Gap, tick: Int) -> Bool {
  @asked_at.get(gap) is some(asked) and asked + 2 * ticks_per_hour <= tick
}

// Returns how many collections were dropped, because the glacier took the ladder first.
pub fn BaseCamp.advance(edit self, edit icefall: Icefall) -> Size {
  claim icefall.has_porters_of(old icefall) and icefall.spares_porters_of(old icefall)
  claim if icefall.is_in_gale() { icefall.has_ladders_of(old icefall) }

  // A ladder is taken just when it's due and can be lifted, and it goes to the store.
  claim every gap: Gap {
    before = (old icefall).bridges.get(gap)
    is_taken = (old self).is_due(gap, icefall.tick)
      and not icefall.is_in_gale()
      and before?.is_occupied() == false
    if is_taken {
      not icefall.bridges.has(gap)
    } else {
      identical(icefall.bridges.get(gap), before)
    }
  }

  claim icefall.carried == (old icefall).carried and icefall.lost == (old icefall).lost

  // A request stands, with its time, for just as long as its ladder does.
  claim every gap: Gap {
    @asked_at.get(gap) == if icefall.bridges.has(gap) { (old @asked_at).get(gap) } else { none }
  }

  // With no requests, base camp does nothing at all.
  claim if (old @asked_at).is_empty() { identical(icefall, old icefall) and result == 0 }

  waiting = @asked_at.size
  @asked_at.retain((gap, _) => icefall.bridges.has(gap))
  dropped = waiting - @asked_at.size

  for gap, asked in copy @asked_at {
    if icefall.tick - asked < hours_to_collect * ticks_per_hour { continue }

    // Like the keeper, they wait for a gale to end and for a porter to step off.
    if icefall.is_in_gale() or icefall.bridges[gap].is_occupied() { continue }
    icefall.collect(gap) catch _ { panic("the ladder can be lifted") }
    @cancel(gap)
  }

  dropped
}
