import ../ice/glacier { Glacier }
import ../ice/ice_fixtures { one_crevasse, one_storm, slab }
import ../ice/weather { Weather }
import ../ladders/icefall { Icefall }
import ../ladders/ladder_fixtures { before_storm, creep_to, slacken_by_20 }
import ../ladders/site { Gap }
import ./order { Job }
import ./players { lay_and_leave }
import ./season { season_on }
import ./season_fixtures { run_to }

// The orders count at once, as on the page, where the report is only worked out again later.
fn advice_after(orders: [Order], take season: Season) -> Advice {
  report = Report.of(season)
  for order in orders { season.give(order) }
  Advice.of(season, report)
}

fn advice_at(hour: Int, take icefall: Icefall, ticks: Int = 0) -> Advice {
  creep_to(edit icefall, hour, ticks: ticks)
  advice_after([], season_on(icefall))
}

fn hours_after_laying(glacier: Glacier, hours: Int) -> Advice {
  var icefall = Icefall(glacier)
  Order { gap: Gap { first: 0, second: 1 }, job: :lay }.carry_out(edit icefall)
  advice_at(hours, icefall)
}

expect hours_after_laying(one_crevasse(2.0, widening: 0.05), 1) == :open
expect hours_after_laying(one_crevasse(2.0, widening: 0.05), 10) == :slipping
expect hours_after_laying(one_crevasse(2.0, widening: 0.05), 21) == :loose
expect hours_after_laying(one_crevasse(2.0, widening: 0.05), 37) == :closed
expect hours_after_laying(one_crevasse(5.0), 1) == :sagging

expect hours_after_laying(Glacier([slab(30.0, 53.0, speed: 0.3), slab(5.0, 28.0, speed: 0.3)]), 1)
  == :breaking

expect hours_after_laying(
  Glacier([slab(30.0, 53.0, x: 50.0), slab(5.0, 28.0, x: 50.0), slab(5.0, 53.0)]),
  1,
) == :spare

test "the player isn't told to bridge gaps that are ordered already" {
  var season = Season(one_crevasse(2.0))
  expect advice_after([], season) == :begin
  season.advance()
  expect advice_after([], season) == :closed
  expect advice_after([Order { gap: Gap { first: 0, second: 1 }, job: :lay }], season) == :in_hand
}

test "the advice asks for a mend, if that's all that keeps the way shut" {
  // The ladder will slip within the hour, so nobody steps onto it.
  gap = Gap { first: 0, second: 1 }
  var icefall = Icefall(one_crevasse(2.0, widening: 0.025))
  icefall.lay(gap, :single)
  creep_to(edit icefall, 40, ticks: -10)
  season = season_on(icefall)
  expect Report.of(season).suggestion.orders() == [Order { gap, job: :reseat }]
  expect advice_after([], season) == :mend
  expect advice_after([Order { gap, job: :reseat }], season) == :in_hand
}

test "the advice is to salvage first, until each flagged salvage has been ordered" {
  season = lay_and_leave(20, 90)
  orders = Report.of(season).suggestion.orders()
  expect orders.map(order => order.job) == [Job.salvage, :salvage, :lay, :lay, :lay, :lay]
  expect advice_after(orders[2..], season) == :salvage
  expect advice_after(orders[1..], season) == :salvage
  expect advice_after(orders[..2], season) == :closed
  expect advice_after(orders, season) == :in_hand
}

test "the advice counts a collection as a salvage that has been ordered" {
  var season = lay_and_leave(20, 90)
  report = Report.of(season)
  orders = report.suggestion.orders()
  expect orders[0] == Order { gap: Gap { first: 13, second: 18 }, job: :salvage }
  for order in orders[1..] { season.give(order) }
  expect Advice.of(season, report) == :salvage
  season.have_collected(orders[0].gap)
  expect Advice.of(season, report) == :base_camp_brings_last
  season.cancel(orders[5].gap)
  expect Advice.of(season, report) == :base_camp_brings_some
}

test "the advice asks for no sweep or mend that a collection has replaced" {
  // The ladder is under snow in the first two, and has gone slack in the others.
  snowfall = one_storm(:snowfall, 2)
  (width, weather, hour, before, after) = each(
    (2.8, snowfall, 14, Advice.snow_laden, Advice.base_camp_takes_span),
    (3.4, snowfall, 14, Advice.snowed_in, Advice.base_camp_takes_line),
    (3.4, Weather {}, 90, Advice.sagging, Advice.base_camp_takes_span),
    (3.4, Weather {}, 200, Advice.mend, Advice.base_camp_takes_line),
  )

  // The only way up is by a ladder whose foot is on the moraine.
  gap = Gap { first: 0, second: 1 }
  var season = Season(Glacier([slab(50.0, 56.0), slab(5.0, 50.0 - width)]), weather: weather)
  season.give(Order { gap, job: :lay })
  run_to(edit season, hour)
  report = Report.of(season)
  expect Advice.of(season, report) == before
  season.have_collected(gap)
  expect Advice.of(season, report) == after
}

test "a ladder that lands on the shelf isn't taken for a block that's breaking away" {
  // The ladder's head is at y = 7.2, on the shelf.
  expect hours_after_laying(Glacier([slab(10.0, 53.0), slab(0.0, 8.4)]), 1) == :open
}

test "the advice blames a gale from when it holds a porter back until it ends" {
  var icefall = before_storm(:gale)
  expect advice_at(35, icefall) == :open
  slacken_by_20(edit icefall)
  expect advice_at(29, icefall, ticks: 20) == :gale
  expect [29, 30, 41, 42].map(hour => advice_at(hour, icefall))
    == [Advice.open, :gale, :gale, :open]
}

test "the advice doesn't blame a gale for what's shut anyway, or put it before a loose ladder" {
  var wide = Icefall(one_crevasse(5.0), weather: one_storm(:gale, 30))
  wide.lay(Gap { first: 0, second: 1 }, :lashed)
  expect advice_at(35, wide) == :sagging

  // A heavy pack bends the first ladder 173 millimeters. The second slips in the 34th hour.
  var icefall = Icefall(
    Glacier([
      slab(31.4, 53.0),
      slab(5.0, 28.0),
      slab(30.0, 40.0, x: 50.0, speed: 0.03),
      slab(20.0, 28.0, x: 50.0),
    ]),
    weather: one_storm(:gale, 30),
  )
  for first in [0, 2] { icefall.lay(Gap { first, second: first + 1 }, :single) }
  expect [33, 34].map(hour => advice_at(hour, icefall)) == [Advice.gale, :loose]
}

test "the advice asks for a sweep when snow bars some packs, or all of them" {
  (width, advice) = each((3.0, Advice.snow_laden), (3.4, Advice.snowed_in))
  var icefall = Icefall(one_crevasse(width), weather: one_storm(:snowfall, 30))
  icefall.lay(Gap { first: 0, second: 1 }, :single)
  expect advice_at(42, icefall) == advice
}

test "a ladder that's laid ahead of time on the scout's line isn't called off the route" {
  // The porters walk up the middle block, which breaks away from the shelf in 15 hours.
  gap = Gap { first: 0, second: 1 }
  var icefall = Icefall(Glacier([
    slab(30.0, 53.0, x: 50.0),
    slab(5.0, 28.0, x: 50.0),
    slab(5.0, 53.0, speed: 0.2),
  ]))
  icefall.lay(gap, :single)
  icefall.creep()
  season = season_on(icefall)
  report = Report.of(season)
  expect report.way.all(point => point.x == 30.0)
  expect report.suggestion.hops().any(hop => hop.gap == gap)
  expect report.markers.map(marker => marker.standing is :bridged(_, true)) == [true]
  expect Advice.of(season, report) == :open
}
