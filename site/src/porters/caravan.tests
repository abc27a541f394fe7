import ../ice/glacier { Glacier }
import ../ice/ice_fixtures { one_crevasse, slab }
import ../ladders/ladder_fixtures { before_storm, creep_to, slacken_by_20 }
import ../ladders/site { Gap }
import ./ground { Ground }

const gap = Gap { first: 0, second: 1 }

fn climb_for(edit caravan: Caravan, edit icefall: Icefall, hours: Int = 0) {
  for _ in 0..hours * ticks_per_hour {
    for bridge in icefall.creep() { caravan.step_off(bridge, icefall) }
    caravan.advance(edit icefall)
  }
}

test "with no route, eight of each pack wait at base camp and the rest turn back" {
  var caravan = Caravan(), icefall = Icefall(one_crevasse(2.0))
  climb_for(edit caravan, edit icefall, hours: 48)
  expect (caravan.arrivals, caravan.walkers.size, caravan.turned_back) == (30, 24, 6)
  expect caravan.walkers.all(walker => walker.plan == :wait and walker.ground == :moraine)
}

test "the first line delivers its 1, 2, 3, 1 and 2 loads" {
  var caravan = Caravan(), icefall = Icefall(one_crevasse(2.0))
  icefall.lay(gap, :single)
  climb_for(edit caravan, edit icefall, hours: 20)
  expect (caravan.finished, caravan.loads) == (5, 9)
}

test "lighter porters pass those whom the only ladder can't bear" {
  var caravan = Caravan(), icefall = Icefall(one_crevasse(5.2))
  icefall.lay(gap, :lashed)
  climb_for(edit caravan, edit icefall, hours: 20)
  expect (caravan.finished, caravan.loads) == (2, 2)
  expect caravan.walkers.all(walker => (walker.plan == :wait) == (walker.porter.pack != :light))
}

test "porters who are cut off wait on their block, and go on when the route is mended" {
  upper = Gap { first: 1, second: 2 }
  var caravan = Caravan()
  var icefall = Icefall(Glacier([slab(44.0, 53.0), slab(15.0, 42.0), slab(5.0, 13.0)]))
  icefall.lay(gap, :single)
  icefall.lay(upper, :single)
  climb_for(edit caravan, edit icefall, hours: 8)
  icefall.salvage(upper)
  climb_for(edit caravan, edit icefall, hours: 20)
  expect caravan.finished == 0 and caravan.walkers.all(walker => walker.plan == :wait)
  expect caravan.walkers.count(walker => walker.ground == :block(1)) == 4

  icefall.lay(upper, :single)
  climb_for(edit caravan, edit icefall, hours: 8)
  expect caravan.finished > 0
}

test "a crowd at a busy ladder stands in a line" {
  var caravan = Caravan(), icefall = Icefall(one_crevasse(2.0))
  climb_for(edit caravan, edit icefall, hours: 12)
  icefall.lay(gap, :lashed)
  climb_for(edit caravan, edit icefall, hours: 7)

  // The ladder's foot is at y = 32.5.
  line =
    caravan.walkers.filter(it => it.ground == :block(0)).map(it => it.position(icefall).y).sorted()
  expect line.size >= 6
  for place in 0..6 { expect line[place].is_near(32.5 + F64(place) * 1.3, 0.12) }
}

// The tick at which a porter steps onto a slack ladder, having come to its foot half an hour before
// a gale that lasts from tick 1200 to 1680.
fn boarding_tick(pack: Pack) -> Int {
  var icefall = before_storm(:gale), caravan = Caravan()
  slacken_by_20(edit icefall)
  creep_to(edit icefall, 29, ticks: 20)
  foot = Spot { ground: Ground.block(0), point: Point(30.0, 31.5) }
  caravan.arrivals = 3
  caravan.walkers = [Walker(Porter { id: Int(pack), pack }, foot, icefall)]
  loop {
    caravan.advance(edit icefall)
    if icefall.bridges[gap].crossing?.porter.id == Int(pack) { return icefall.tick }
    for bridge in icefall.creep() { caravan.step_off(bridge, icefall) }
  }
}

test "half an hour before a gale, a medium porter steps on, and a heavy one waits for its end" {
  expect boarding_tick(:medium) == 1180
  expect 1680 <= boarding_tick(:heavy) < 1680 + 4 * ticks_per_hour
}
