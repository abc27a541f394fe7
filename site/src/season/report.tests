import ../ice/glacier { Glacier }
import ../ice/ice_fixtures { slab }
import ./season { season_on }

test "a report says who can get up, and which ladders they use" {
  (middle, side) = (Gap { first: 0, second: 1 }, Gap { first: 2, second: 3 })
  var icefall = Icefall(Glacier([
    slab(33.0, 53.0),
    slab(5.0, 28.0),
    slab(5.0, 28.0, x: 50.0),
    slab(33.5, 53.0, x: 50.0),
  ]))
  bare = Report.of(season_on(icefall))
  expect bare.open_to.is_empty() and bare.way.is_empty()
  expect bare.markers.map(it => it.standing) == [Standing.open(true), Standing.open(false)]

  icefall.lay(middle, :lashed)
  icefall.visit_store(2)
  icefall.lay(side, :lashed)
  bridged = Report.of(season_on(icefall))
  expect bridged.open_to == [Pack.light, Pack.medium]
  expect bridged.way.map(point => point.y) == [63.0, 50.0, 50.0, 34.0, 27.0, 8.0, 8.0, 4.2]
  expect bridged.markers.map(it => it.standing) == [
    Standing.bridged(:resting(500, Pack.medium, :lasts), true),
    Standing.bridged(:resting(550, Pack.light, :lasts), false),
  ]
}
