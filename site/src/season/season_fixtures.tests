// Short seasons on plain slabs, and the steps that run any season on. Whole seasons on generated
// glaciers are in players.tests.
import ../ice/calendar { ticks_per_hour }
import ../ice/glacier { Glacier }
import ../ice/ice_fixtures { slab }
import ../ladders/site { Gap }
import ./order { Job, Order }
import ./season { Mishap, Season }

// Returns what went wrong meanwhile.
pub fn run_for(edit season: Season, hours: Int = 0, ticks: Int = 0) -> ignorable List<Mishap> {
  var mishaps = List<Mishap>()
  for _ in 0..hours * ticks_per_hour + ticks { mishaps += season.advance() }
  mishaps
}

// Stops so many ticks after the hour, or before it if they're negative.
pub fn run_to(edit season: Season, hour: Int, ticks: Int = 0) -> ignorable List<Mishap> {
  run_for(edit season, hours: hour, ticks: ticks - season.icefall.tick)
}

// The gap between a slab and the next.
pub fn gap_after(slab_number: Int) -> Gap { Gap { first: slab_number, second: slab_number + 1 } }
pub fn order_to(job: Job, slab_number: Int) -> Order { Order { gap: gap_after(slab_number), job } }

// Six slabs, one above the other, with five crevasses of this width between them.
pub fn staircase(width: F64) -> Season {
  Season(Glacier(List.filled_by(6, i => slab(43.0 - 8.0 * F64(i) + width, 51.0 - 8.0 * F64(i)))))
}
