// Holds each forecast to what then happens, as the ice creeps on a tick at a time.
import ../ice/calendar { ticks_per_hour }
import ../ice/fixtures { slab }
import ../ice/glacier { Glacier }
import ../ladders/icefall { Icefall }
import ../ladders/site { Gap }
import ../porters/trail
import ./outlook { hours_of_warning }
import ./report { Report }

const gap = Gap { first: 0, second: 1 }

// The whole hours that pass before something first happens, if it does within `hours`.
fn hours_until(take icefall: Icefall, hours: Int, has_happened: fn(Icefall) -> Bool) -> Int? {
  for ticks in 0..hours * ticks_per_hour {
    icefall.creep()
    if has_happened(icefall) { return ticks / ticks_per_hour }
  }

  none
}

test "a break is foretold just when the way then closes at the shelf" {
  // Two blocks slide together, and the crack between them is bridged if it shows. So the way ends
  // in a ramp from either block, or in the ladder.
  (lip, depth, speed) = (each(3.1, 5.2, 7.3, 8.4, 9.5), each(3.0, 9.0), each(0.0, 0.07, 0.23))
  var icefall =
    Icefall(Glacier([slab(lip + 2.0, 53.0, speed: speed), slab(lip - depth, lip, speed: speed)]))
  if lip > 7.0 { icefall.lay(gap, :single) }
  expect Report(icefall).coming_break?.hours
    == hours_until(icefall, hours_of_warning, later => trail.trace_way(later, :light) is none)
}
