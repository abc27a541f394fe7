// The people at base camp fetch ladders from the moraine when the player asks, without the keeper.
import ../ice/calendar { ticks_per_hour }
import ../ladders/icefall { Icefall }
import ../ladders/site { Gap }

pub const hours_to_collect = 2

// The ladders that are waiting to be collected, each with the tick at which it was asked for.
pub type BaseCamp { pub readonly asked_at: Map<Gap, Int> = Map() }

pub fn BaseCamp.new() -> BaseCamp { BaseCamp {} }

pub fn can_collect(gap: Gap, icefall: Icefall) -> Bool {
  icefall.bridges.get(gap) is some(bridge)
    and bridge.seat.ends(icefall.glacier, icefall.tick).reaches_moraine()
}

pub fn BaseCamp.is_collecting(self, gap: Gap) -> Bool { @asked_at.has(gap) }
pub fn BaseCamp.ask(edit self, gap: Gap, tick: Int) { @asked_at[gap] = tick }
pub fn BaseCamp.cancel(edit self, gap: Gap) { @asked_at.swap_remove(gap) }

// Returns how many collections were dropped, because the glacier took the ladder first.
pub fn BaseCamp.advance(edit self, edit icefall: Icefall) -> Size {
  waiting = @asked_at.size
  @asked_at.retain((gap, _) => icefall.bridges.has(gap))
  dropped = waiting - @asked_at.size

  for gap, asked in copy @asked_at {
    if icefall.tick - asked < hours_to_collect * ticks_per_hour { continue }

    // Like the keeper, they wait for a gale to end and for a porter to step off.
    if icefall.is_in_gale() or icefall.bridges[gap].is_occupied() { continue }
    icefall.collect(gap) catch _ { panic("the ladder can be lifted") }
    @cancel(gap)
  }

  dropped
}
