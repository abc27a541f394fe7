// The ice that a season opens on.
import ../ice/calendar { ticks_per_hour }
import ../ice/flow
import ../ice/glacier { Glacier }
import ../ice/weather { earliest_hour }
import ../porters/trail
import ./order { Order }
import ./report { Report }
import ./season { Season }
import ./what_if { objection_to }

// A crossing takes under two hours, so until this tick a season is the same in either weather.
const last_calm_tick = (earliest_hour - 2) * ticks_per_hour

// About one seed in 450 gives ice whose opening line can't be laid, and another stands in for it.
pub fn glacier(seed: Int) -> Glacier {
  claim opens_when_played(result)

  for attempt in 0..10 {
    ice = flow.generate(seed +% attempt * 1_000_000)
    if opens_when_played(ice) { return ice }
  }

  panic("one of ten glaciers can be opened")
}

// Orders the glowing gaps before the clock moves, as Tab visits them. None may be refused or
// dropped, and a way has to be open once the last is laid.
fn opens_when_played(ice: Glacier) -> Bool {
  var season = Season(ice)
  glowing = Report.of(season).markers.filter(marker => marker.standing == :open(true))
  if glowing.is_empty() { return false }
  for marker in glowing {
    order = Order { gap: marker.gap, job: :lay }
    if objection_to(order, season) is not none { return false }
    season.give(order)
  }

  while not season.keeper.orders.is_empty() {
    if season.icefall.tick >= last_calm_tick { return false }
    if season.advance().any(mishap => mishap is :gave_up(_)) { return false }
  }

  trail.way_over_ice(season.icefall, :light, trail.trailhead) is not none
}
