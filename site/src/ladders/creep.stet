// What the passing of time does to the ladders.
part of icefall

// Moves the ice on by a tick, in which snow may settle, ladders come loose and loose ones fall.
// Returns the bridges whose crossings have now ended, as they were with their porters on them.
pub fn Icefall.creep(edit self) -> ignorable List<Bridge> {
  claim @tick == old @tick + 1 and @carried == old @carried and @stored == old @stored

  // A ladder is lost just when it has been loose for 16 hours, and the others only age.
  claim every gap, bridge in old @bridges {
    @bridges.has(gap) == (bridge.loose_since != @tick - 16 * ticks_per_hour)
  }

  claim every gap, bridge in @bridges {
    (old @bridges).get(gap) is some(before)
      and identical(bridge, before.aged(@glacier, @weather, @tick))
  }

  claim @keeps_crossings_of(old self)
  claim identical(result, (old @bridges).values().filter(bridge => bridge.crossing?.ends == @tick))

  // Whoever was on a ladder is either still on it or handed back, and never both.
  claim every porter: Porter {
    (old self).times_aboard(porter) == @times_aboard(porter) + times_on(result, porter)
  }

  (tick, placed) = (@tick + 1, @placed())
  crossed = ending_at(@bridges.values(), tick)
  @tick = tick
  age(edit @bridges, @glacier, @weather, tick)
  drop_fallen(edit @bridges, tick)
  @lost += placed - ladders_in(@bridges.values())
  crossed
}

fn ending_at(bridges: [Bridge], tick: Int) -> List<Bridge> {
  proved require every bridge in bridges {
    if bridge.crossing is some(crossing) { tick <= crossing.ends }
  }

  claim every porter: Porter {
    times_on(bridges, porter) == times_on(result, porter) + times_still_on(bridges, porter, tick)
  }

  bridges.filter(bridge => bridge.crossing?.ends == tick)
}

spec fn times_still_on(bridges: [Bridge], porter: Porter, tick: Int) -> Int {
  bridges.count(bridge => bridge.crossing_at(tick)?.porter == porter)
}

fn age(edit bridges: Map<Gap, Bridge>, glacier: Glacier, weather: Weather, tick: Int) {
  proved require tick > 0
  proved require every _, bridge in bridges { bridge.is_safe_from(glacier, weather, tick - 1) }
  proved require every _, bridge in bridges { bridge.slack >= 0 and bridge.snow >= 0 }
  claim every _, bridge in bridges { bridge.is_safe_from(glacier, weather, tick) }
  claim every gap, _ in old bridges { bridges.has(gap) }
  claim every gap, bridge in bridges {
    (old bridges).get(gap) is some(before)
      and identical(bridge, before.aged(glacier, weather, tick))
      and identical(bridge.seat, before.seat)
      and bridge.crossing == before.crossing_at(tick)
      and (bridge.loose_since == before.loose_since
        or (before.loose_since is none and bridge.loose_since == tick))
  }

  claim every _, bridge in bridges { bridge.slack >= 0 and bridge.snow >= 0 }
  claim ladders_in(bridges.values()) == ladders_in((old bridges).values())
  claim every porter: Porter {
    times_on(bridges.values(), porter) == times_still_on((old bridges).values(), porter, tick)
  }

  for _, edit bridge in bridges {
    bridge = bridge.aged(glacier, weather, tick)
    prove bridge.is_safe_from(glacier, weather, tick)
    prove bridge.slack >= 0 and bridge.snow >= 0
  }
}

fn drop_fallen(edit bridges: Map<Gap, Bridge>, tick: Int) {
  proved require every _, bridge in bridges {
    bridge.loose_since is none or not bridge.is_occupied()
  }

  claim every gap, bridge in old bridges {
    bridges.has(gap) != (bridge.loose_since is some(since) and since + 16 * ticks_per_hour <= tick)
  }

  claim every gap, bridge in bridges {
    (old bridges).get(gap) is some(before) and identical(before, bridge)
  }

  claim every porter: Porter {
    times_on(bridges.values(), porter) == times_on((old bridges).values(), porter)
  }

  claim ladders_in(bridges.values()) <= ladders_in((old bridges).values())

  bridges.retain((_, bridge) => not bridge.has_fallen_by(tick))
}
