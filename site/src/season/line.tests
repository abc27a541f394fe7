import ../ice/ice_fixtures { one_crevasse }

const gap = Gap { first: 0, second: 1 }

fn hop(from: Ground, to: Ground, ladders: Size, cost: Size) -> Hop {
  Hop { from, to, ladders, cost }
}

// A ladder lies over `gap`, and would bear anyone.
fn best(hops: [Hop], ladders: Int) -> List<Hop>? {
  var icefall = Icefall(one_crevasse(2.0))
  icefall.lay(gap, :single)
  best_line(hops, ladders, icefall)
}

test "a dearer start is taken if the cheap one would leave too few ladders for the rest" {
  (cheap, dear) = (hop(:moraine, :block(0), 2, 1), hop(:moraine, :block(0), 1, 9))
  top = hop(:block(0), :shelf, 1, 1)
  expect best([cheap, dear, top], 3) == [cheap, top]
  expect best([cheap, dear, top], 2) == [dear, top]
  expect best([cheap, dear, top], 1) is none
}

test "a line doesn't use one ladder both as it lies and as it would if it were lashed" {
  lashed = Hop { ..hop(:moraine, :block(1), 2, 1), gap, job: :lash }
  as_it_lies = Hop { ..hop(:block(1), :block(0), 1, 1), gap }
  (top, detour) = (hop(:block(0), :shelf, 0, 1), hop(:moraine, :block(1), 2, 9))
  expect best([lashed, as_it_lies, top], 7) is none
  expect best([lashed, as_it_lies, top, detour], 7) == [detour, as_it_lies, top]
}

test "a line for heavier packs is taken whatever it costs, if there are ladders for it" {
  light = Hop { ..hop(:moraine, :shelf, 1, 1), heaviest_now: :light }
  medium = Hop { ..hop(:moraine, :shelf, 2, 500), heaviest_now: :medium }
  heavy = hop(:moraine, :shelf, 3, 900)
  expect [0, 1, 2, 3].map(ladders => best([light, medium, heavy], ladders) else [])
    == [[], [light], [medium], [heavy]]
}

test "a hop that won't bear a pack for a whole crossing is only used for lighter ones" {
  // A heavy pack can cross 4.47 meters at most.
  icefall = Icefall(one_crevasse(4.45, widening: 0.05))
  (fading, sound) =
    (Hop { ..hop(:moraine, :shelf, 2, 1), gap, job: :lay }, hop(:moraine, :shelf, 3, 9))
  expect best_line([fading, sound], 2, icefall) == [fading]
  expect best_line([fading, sound], 3, icefall) == [sound]
}
