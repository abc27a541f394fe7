// Holds each forecast to what then happens, as the ice creeps on a tick at a time.
import ../ice/calendar { ticks_per_hour }
import ../ice/glacier { Block, Glacier }
import ../ice/ice_fixtures { slab }
import ../ladders/icefall { Icefall }
import ../ladders/ladder_fixtures { creep_for }
import ../ladders/site { Gap }
import ../porters/trail
import ./outlook { Outlook, hours_foreseen, hours_of_warning }
import ./report { Report }
import ./season { season_on }

const gap = Gap { first: 0, second: 1 }

// At this hour alone, a block is so much further downhill.
type Lurch { hour: Int, decimeters: Int } where 2 <= hour <= 80 and 5 <= decimeters <= 20

// A tick in the season's first hour.
type Start = Int where 0 <= it < ticks_per_hour

fn lurching(take block: Block, lurches: [Lurch]) -> Block {
  for lurch in lurches {
    block.track[lurch.hour].center.y += F64(lurch.decimeters) / 10.0
  }

  block
}

fn icefall_at(start: Start, glacier: Glacier) -> Icefall {
  var icefall = Icefall(glacier)
  creep_for(edit icefall, ticks: start)
  icefall
}

// The whole hours that pass before something first happens, if it does within `hours`.
fn hours_until(take icefall: Icefall, hours: Int, has_happened: fn(Icefall) -> Bool) -> Int? {
  for ticks in 0..hours * ticks_per_hour {
    icefall.creep()
    if has_happened(icefall) { return ticks / ticks_per_hour }
  }

  none
}

fn check_break(icefall: Icefall) {
  expect Report.of(season_on(icefall)).coming_break?.hours
    == hours_until(icefall, hours_of_warning, later => trail.trace_way(later, :light) is none)
}

test "a break is foretold just when the way then closes at the shelf" {
  // Two blocks slide together, and the crack between them is bridged if it shows. So the way ends
  // in a ramp from either block, or in the ladder.
  (lip, depth, speed) = (each(3.1, 5.2, 7.3, 8.4, 9.5), each(3.0, 9.0), each(0.0, 0.07, 0.23))
  var icefall =
    Icefall(Glacier([slab(lip + 2.0, 53.0, speed: speed), slab(lip - depth, lip, speed: speed)]))
  if lip > 7.0 { icefall.lay(gap, :single) }
  check_break(icefall)
}

test "a break is foretold to the hour, however the ice moves" (start: Start, lurches: [Lurch]) {
  check_break(icefall_at(start, Glacier([lurching(slab(7.0, 53.0), lurches)])))
}

test "a slip is foretold to the hour, however the ice moves" (start: Start, lurches: [Lurch]) {
  var icefall = Icefall(Glacier([lurching(slab(30.0, 53.0), lurches), slab(5.0, 28.0)]))
  icefall.lay(gap, :single)
  creep_for(edit icefall, ticks: start)
  expect Outlook.of(icefall.bridges[gap], icefall).hours_left()
    == hours_until(icefall, hours_foreseen, later => later.bridges[gap].loose_since is not none)
}
