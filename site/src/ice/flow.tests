import ./calendar { last_tick }

const day = 960

test "a seed always gives the same glacier, and another seed gives another" {
  expect generate(1).pose(20, day) == generate(1).pose(20, day)
  expect generate(1).pose(20, day) != generate(2).pose(20, day)
}

test "the valley stays full of blocks, and none overlap" (seed: u16) {
  set_time_limit(2m)
  glacier = generate(seed)
  for tick in 0..=last_tick by day {
    outlines = glacier.exposed(tick).map(block => glacier.outline(block, tick))
    expect outlines.size >= 22
    for index, outline in outlines {
      expect outlines[..index].all(other => outline.clearance(other).width > 0.0)
    }
  }
}

test "every block creeps downhill, and they slide and turn at different speeds" {
  glacier = generate(each(1..4))
  blocks = glacier.exposed(0)
  slides = blocks.map(b => glacier.pose(b, day).center.y - glacier.pose(b, 0).center.y).sorted()
  turns = blocks.map(b => glacier.pose(b, day).angle - glacier.pose(b, 0).angle).sorted()
  expect slides[0] > 1.0 and slides[slides.size - 1] > slides[0] * 1.25
  expect turns[0] < -0.05 and turns[turns.size - 1] > 0.05
}
