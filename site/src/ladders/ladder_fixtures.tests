// Ladders on plain slabs, and the steps that tests take on ice that has no keeper and no caravan.
import ../ice/calendar { ticks_per_hour }
import ../ice/ice_fixtures { one_crevasse, one_storm }
import ../ice/point { Point }
import ../ice/weather { Kind }
import ./bridge { Porter }
import ./icefall { Icefall }
import ./sag { Pack }
import ./site { Gap, Rig }

const gap = Gap { first: 0, second: 1 }

// A place on the lower block of `one_crevasse`.
pub const below = Point(30.0, 40.0)

// The ladders that are placed, carried, stored and lost.
pub fn tally(icefall: Icefall) -> (Int, Int, Int, Int) {
  (icefall.placed(), icefall.carried, icefall.stored, icefall.lost)
}

pub fn creep_for(edit icefall: Icefall, hours: Int = 0, ticks: Int = 0) {
  for _ in 0..hours * ticks_per_hour + ticks { icefall.creep() }
}

// Stops so many ticks after the hour, or before it if they're negative.
pub fn creep_to(edit icefall: Icefall, hour: Int, ticks: Int = 0) {
  creep_for(edit icefall, hours: hour, ticks: ticks - icefall.tick)
}

// A ladder spans 3 meters, and the storm lasts from hour 30 to hour 42.
pub fn before_storm(kind: Kind, rig: Rig = :single) -> Icefall {
  var icefall = Icefall(one_crevasse(3.0), weather: one_storm(kind, 30))
  icefall.lay(gap, rig)
  icefall
}

pub fn cross(edit icefall: Icefall, pack: Pack) {
  expect icefall.board(gap, Porter { id: 0, pack }, below)
  while icefall.bridges[gap].is_occupied() { icefall.creep() }
}

// Over 3 meters, a medium or a heavy porter leaves 2 or 3 millimeters behind.
pub fn slacken_by_20(edit icefall: Icefall) {
  for _ in 0..6 { cross(edit icefall, :heavy) }
  cross(edit icefall, :medium)
  expect icefall.bridges[gap].slack == 20
}
