import ../ice/ice_fixtures { one_crevasse, slab }
import ./ladder_fixtures { below, creep_for, creep_to, tally }

const gap = Gap { first: 0, second: 1 }
const heavy = Porter { id: 1, pack: :heavy }
const light = Porter { id: 2, pack: :light }

fn bridged(width: F64, rig: Rig, widening: F64 = 0.0) -> Icefall {
  var icefall = Icefall(one_crevasse(width, widening: widening))
  icefall.lay(gap, rig)
  icefall
}

test "ladders move between the ice, the keeper's back and the store" {
  var icefall = bridged(2.0, :single)
  expect tally(icefall) == (1, 2, 4, 0)
  expect icefall.lay(gap, :single) fails Refusal.already_bridged
  icefall.reseat(gap, :lashed)
  expect tally(icefall) == (2, 1, 4, 0)
  icefall.visit_store(2)
  expect icefall.salvage(gap) fails Refusal.hands_full
  icefall.visit_store(0)
  icefall.salvage(gap)
  expect tally(icefall) == (0, 2, 5, 0)
}

test "an occupied ladder can't be lifted, and takes nobody else" {
  var icefall = bridged(2.0, :single)
  expect icefall.board(gap, heavy, below)
  creep_for(edit icefall, ticks: Rig.single.ticks_to_cross - 1)
  expect not icefall.board(gap, light, below)
  expect icefall.salvage(gap) fails Refusal.occupied
  expect icefall.collect(gap) fails Refusal.occupied
  expect icefall.reseat(gap, each(Rig.single, Rig.lashed)) fails Refusal.occupied
  creep_for(edit icefall, ticks: 1)
  icefall.salvage(gap)
}

test "a collected ladder goes straight to the store, and a lashed pair goes in as two" {
  (rig, after) = each((Rig.single, (0, 2, 5, 0)), (Rig.lashed, (0, 1, 6, 0)))
  var icefall = bridged(2.0, rig)
  icefall.collect(gap)
  expect tally(icefall) == after
  expect icefall.collect(gap) fails Refusal.no_ladder_there
}

test "each load leaves a long span lower, until it has to be reseated" {
  // Over 4.4 meters, a heavy porter sags 290 millimeters and leaves 7 of them behind.
  var icefall = bridged(4.4, :lashed)
  for _ in 0..2 {
    expect icefall.board(gap, heavy, below)
    creep_for(edit icefall, ticks: Rig.lashed.ticks_to_cross)
  }

  expect icefall.bridges[gap].slack == 14
  expect not icefall.board(gap, heavy, below)
  expect icefall.would_hold(icefall.bridges[gap], :medium)
  icefall.reseat(gap, :lashed)
  expect icefall.board(gap, heavy, below)
}

test "nobody steps onto a ladder that will slip before they're across" {
  var icefall = bridged(2.0, :single, widening: 0.1)
  creep_to(edit icefall, 10, ticks: -5)
  expect icefall.holds_now(icefall.bridges[gap], :light)
  expect not icefall.board(gap, light, below)
}

test "a ladder that slips hangs for 16 hours, and is then lost" {
  var icefall = bridged(2.0, :single, widening: 0.1)
  creep_to(edit icefall, 26, ticks: -2)
  expect tally(icefall) == (1, 2, 4, 0)
  expect icefall.reseat(gap, :single) fails Refusal.no_foothold
  creep_for(edit icefall, ticks: 3)
  expect tally(icefall) == (0, 2, 4, 1)
}

test "a porter starts from the nearer end" {
  var icefall = bridged(2.0, :single)
  from = each(below, Point(30.0, 20.0))
  expect icefall.board(gap, light, from)
  expect icefall.bridges[gap].crossing?.is_from_foot == (from == below)
}

test "a ladder that has slipped stays loose if the crevasse closes again, until it's reseated" {
  // The crevasse is 2 meters wide, but opens to 3.5 in the second hour and closes in the third.
  var lower = slab(30.0, 53.0)
  lower.track[2].center.y += 1.5
  var icefall = Icefall(Glacier([lower, slab(5.0, 28.0)]))
  icefall.lay(gap, :single)
  creep_to(edit icefall, 3)
  expect icefall.bridges[gap].seat.span(icefall.glacier, icefall.tick) == 200
  expect not icefall.board(gap, light, below)
  icefall.reseat(gap, :single)
  expect icefall.board(gap, light, below)
}

test "a lighter porter leaves less sag behind" {
  (porter, millimeters) = each((light, 3), (heavy, 6))
  var icefall = bridged(4.0, :lashed)
  expect icefall.board(gap, porter, below)
  creep_for(edit icefall, ticks: Rig.lashed.ticks_to_cross)
  expect icefall.bridges[gap].slack == millimeters
}
