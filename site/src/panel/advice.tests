import ../ice/calendar { ticks_per_hour }
import ../ice/fixtures { one_crevasse, slab }
import ../ice/glacier { Glacier }
import ../ladders/icefall { Icefall }
import ../ladders/site { Gap }
import ../season/order { Job }
import ../season/players { lay_and_leave }

fn hours_after_laying(glacier: Glacier, hours: Int) -> Advice {
  var icefall = Icefall(glacier)
  Order { gap: Gap { first: 0, second: 1 }, job: :lay }.carry_out(edit icefall)
  for _ in 0..hours * ticks_per_hour { icefall.creep() }
  advise(Report(icefall, []), [], true)
}

expect hours_after_laying(one_crevasse(2.0, widening: 0.05), 1) == :open
expect hours_after_laying(one_crevasse(2.0, widening: 0.05), 10) == :slipping
expect hours_after_laying(one_crevasse(2.0, widening: 0.05), 21) == :loose
expect hours_after_laying(one_crevasse(2.0, widening: 0.05), 37) == :closed
expect hours_after_laying(one_crevasse(5.0), 1) == :sagging

expect hours_after_laying(Glacier([slab(30.0, 53.0, speed: 0.3), slab(5.0, 28.0, speed: 0.3)]), 1)
  == :breaking

expect hours_after_laying(
  Glacier([slab(30.0, 53.0, x: 50.0), slab(5.0, 28.0, x: 50.0), slab(5.0, 53.0)]),
  1,
) == :spare

test "the player isn't told to bridge gaps that are ordered already" {
  report = Report(Icefall(one_crevasse(2.0)), [])
  expect advise(report, [], true) == :closed
  expect advise(report, [Order { gap: Gap { first: 0, second: 1 }, job: :lay }], true) == :in_hand
}

test "the advice asks for a mend, if that's all that keeps the way shut" {
  // The ladder will slip within the hour, so nobody steps onto it.
  gap = Gap { first: 0, second: 1 }
  var icefall = Icefall(one_crevasse(2.0, widening: 0.025))
  icefall.lay(gap, :single)
  for _ in 0..40 * ticks_per_hour - 10 { icefall.creep() }
  report = Report(icefall, [])
  expect report.suggestion.orders() == [Order { gap, job: :reseat }]
  expect advise(report, [], true) == :mend
  expect advise(report, [Order { gap, job: :reseat }], true) == :in_hand
}

test "the advice is to salvage first, until every order for the line has been given" {
  season = lay_and_leave(20, [(8, 13), (13, 18), (18, 24), (24, 29)], 90)
  report = Report(season.icefall, [])
  orders = report.suggestion.orders()
  expect orders.map(order => order.job) == [Job.salvage, :salvage, :lay, :lay, :lay, :lay]
  expect advise(report, orders[2..], true) == :salvage
  expect advise(report, orders, true) == :in_hand
}

test "a ladder that lands on the shelf isn't taken for a block that's breaking away" {
  // The ladder's head is at y = 7.2, on the shelf.
  expect hours_after_laying(Glacier([slab(10.0, 53.0), slab(0.0, 8.4)]), 1) == :open
}
