import ../ice/calendar { ticks_per_hour }
import ../ice/flow
import ../ice/ice_fixtures { one_crevasse, slab }
import ./site { survey }

const gap = Gap { first: 0, second: 1 }

test "a ladder's head slides to the lip as the crevasse opens, and then has no ice under it" {
  glacier = one_crevasse(2.0, widening: 0.1)
  seat = Seat.fit(glacier, gap, :single, 0) else panic("it fits")
  expect seat.ends(glacier, 0) == Ends { foot: Point(30.0, 31.0), head: Point(30.0, 27.0) }
  expect seat.span(glacier, 0) == 200
  expect seat.span(glacier, 9 * ticks_per_hour) == 290
  expect seat.span(glacier, 10 * ticks_per_hour + 1) is none

  reseated = Seat.fit(glacier, gap, :single, 9 * ticks_per_hour) else panic("it still fits")
  expect reseated.span(glacier, 14 * ticks_per_hour) == 340
}

test "a ladder no longer rests on ice once both ends reach the rubble" {
  glacier = Glacier([slab(47.0, 55.0, speed: 0.5), slab(37.0, 45.0, speed: 0.5)])
  seat = Seat.fit(glacier, gap, :single, 0) else panic("it fits")
  expect seat.span(glacier, 11 * ticks_per_hour) == 200
  expect seat.span(glacier, 12 * ticks_per_hour) is none
}

test "a ladder reaches the moraine as soon as either end is on its edge" {
  low = Point(30.0, each(49.99, 50.0, 53.0, 57.0))
  high = low - Point(0.0, 4.0)
  ends = each(Ends { foot: low, head: high }, Ends { foot: high, head: low })
  expect ends.reaches_moraine() == (low.y != 49.99)
}

test "a ladder that's laid at any surveyed site rests there, and spans its width" {
  glacier = flow.generate(each(1..6))
  tick = each(0, 5000)
  for site in survey(glacier, tick) {
    rig = site.shortest_rig(glacier, tick) else panic("a surveyed site has a rig")
    span = Seat.fit(glacier, site.gap, rig, tick)?.span(glacier, tick) else panic("it rests")
    expect F64(span).is_near(site.width() * 100.0, 0.51)
  }
}
