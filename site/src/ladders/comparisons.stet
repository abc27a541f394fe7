// What the claims use to compare an icefall with an earlier one. None of it runs.
part of icefall

// Every bridge that had someone on it is exactly as it was, unless it has been swept.
pub spec fn Icefall.spares_porters_of(self, before: Icefall) -> Bool {
  every gap, bridge in before.bridges {
    if bridge.is_occupied() {
      @bridges.get(gap) is some(now)
        and (identical(now, bridge) or identical(now, Bridge { ..bridge, snow: 0 }))
    }
  }
}

// Each porter who had more than a tick to go is still on the same ladder, which hasn't been moved.
pub spec fn Icefall.keeps_crossings_of(self, before: Icefall) -> Bool {
  every gap, bridge in before.bridges {
    if bridge.crossing is some(crossing) and before.tick + 1 < crossing.ends {
      @bridges.get(gap) is some(now)
        and identical(now.seat, bridge.seat)
        and now.crossing == crossing
    }
  }
}

// The same gaps have ladders, and none has been moved, tightened or saved from falling.
pub spec fn Icefall.has_ladders_of(self, before: Icefall) -> Bool {
  every gap: Gap {
    (now, then) = (@bridges.get(gap), before.bridges.get(gap))
    identical(now?.seat, then?.seat)
      and now?.slack == then?.slack
      and now?.loose_since == then?.loose_since
  }
}

// Every ladder lies just where it did, apart from any that hung loose and have been lost.
pub spec fn Icefall.has_only_lost_from(self, before: Icefall) -> Bool {
  every gap: Gap {
    (now, then) = (@bridges.get(gap), before.bridges.get(gap))
    identical(now?.seat, then?.seat)
      or (now is none and then is some(bridge) and bridge.has_fallen_by(@tick))
  }
}

pub spec fn Icefall.has_porters_of(self, before: Icefall) -> Bool {
  every porter: Porter { @times_aboard(porter) == before.times_aboard(porter) }
}

pub spec fn Icefall.times_aboard(self, porter: Porter) -> Int {
  times_on(@bridges.values(), porter)
}

// The store, and the bridges at all other gaps, are exactly as they were.
pub spec fn Icefall.differs_only_at(self, gap: Gap, before: Icefall) -> Bool {
  @stored == before.stored and every other: Gap {
    other == gap or identical(@bridges.get(other), before.bridges.get(other))
  }
}

// The gap has a bridge that's centered on it, taut, free and clear of snow.
pub spec fn Icefall.is_newly_laid(self, gap: Gap, rig: Rig) -> Bool {
  Seat.fit(@glacier, gap, rig, @tick) is some(seat)
    and seat.rig == rig
    and @bridges.get(gap) is some(bridge)
    and identical(bridge, Bridge { seat })
}
