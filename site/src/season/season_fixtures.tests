// Short seasons on plain slabs, and the steps that run any season on. Whole seasons on generated
// glaciers are in players.tests.
import ../ice/calendar { ticks_per_hour }
import ./season { Mishap, Season }

// Returns what went wrong meanwhile.
pub fn run_for(edit season: Season, hours: Int = 0, ticks: Int = 0) -> ignorable List<Mishap> {
  var mishaps = List<Mishap>()
  for _ in 0..hours * ticks_per_hour + ticks { mishaps += season.advance() }
  mishaps
}

// Stops so many ticks after the hour, or before it if they're negative.
pub fn run_to(edit season: Season, hour: Int, ticks: Int = 0) -> ignorable List<Mishap> {
  run_for(edit season, hours: hour, ticks: ticks - season.icefall.tick)
}
