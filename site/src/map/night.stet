// Night falls on the valley, and the porters light their headlamps.
import math { tau }
import ../ice/calendar { hours_per_day, ticks_per_hour }

// From 0 by day to 1 at night. Each of the season's days begins in the morning.
pub fn darkness(tick: Int) -> F64 {
  days = F64(tick) / F64(ticks_per_hour * hours_per_day)
  (2.4 * (tau * (days - 0.75)).cos() - 0.8).clamp(0.0, 1.0).round_to(2)
}

pub view Night(tick: Int) {
  <radialGradient id="lamplight">
    <stop offset="0" stop-color="#fff0b8" stop-opacity="0.6"/>
    <stop offset="1" stop-color="#ffd97a" stop-opacity="0"/>
  </radialGradient>
  <rect
    x="-100"
    y="-100"
    width="260"
    height="260"
    fill="#0a2678"
    fill-opacity={darkness(tick) * 0.4}
  />
}

expect darkness(0) == 0.0 and darkness(12 * ticks_per_hour) == 0.0
expect darkness(18 * ticks_per_hour) == 1.0
