import ../ice/glacier { Glacier }
import ../ice/ice_fixtures { one_crevasse, slab }
import ../ladders/ladder_fixtures { creep_for }
import ../ladders/site { Gap }
import ./opening

const gap = Gap { first: 0, second: 1 }

fn if_laid(glacier: Glacier) -> Outlook? {
  Outlook.after(Order { gap, job: :lay }, Icefall(glacier))
}

expect if_laid(one_crevasse(4.47)) == Outlook.resting(447, Pack.heavy, :lasts)
expect if_laid(one_crevasse(4.48)) == Outlook.resting(448, Pack.medium, :lasts)
expect if_laid(one_crevasse(5.5)) == Outlook.resting(550, Pack.light, :lasts)
expect if_laid(one_crevasse(6.0)) == Outlook.resting(600, none, :lasts)

test "a ladder that's carried toward the moraine is foreseen to meet it" {
  glacier = Glacier([slab(47.0, 55.0, speed: 0.9), slab(37.0, 45.0, speed: 0.9)])
  expect if_laid(glacier) == Outlook.resting(200, Pack.heavy, :meets_rubble(6))
}

test "the countdown starts twelve hours before a slip, and then counts to the fall" {
  // The head has a meter of ice under it, which lasts for 14.3 hours.
  var icefall = Icefall(one_crevasse(2.0, widening: 0.07))
  icefall.lay(gap, :single)
  expect Outlook.of(icefall.bridges[gap], icefall) == Outlook.resting(200, Pack.heavy, :slips(14))

  var countdowns = List<Int?>()
  for _ in 0..5 {
    countdowns.push(Outlook.of(icefall.bridges[gap], icefall).countdown())
    creep_for(edit icefall, hours: 5)
  }

  expect countdowns == [none, some(9), some(4), some(15), some(10)]
}

test "a slip is foreseen even if the crevasse closes again within the hour" {
  narrow = Gap { first: 23, second: 29 }
  var icefall = Icefall(opening.glacier(107))
  creep_for(edit icefall, ticks: 3300)
  Order { gap: narrow, job: :lay }.carry_out(edit icefall)
  foreseen = Outlook.of(icefall.bridges[narrow], icefall).hours_left()

  creep_for(edit icefall, hours: 37)
  expect icefall.bridges[narrow].loose_since == 3300 + 36 * ticks_per_hour + 8
  expect foreseen == 36
}

test "a block is foreseen to break away from the shelf" {
  icefall = Icefall(Glacier([slab(5.0, 20.0, speed: 0.4)]))
  expect trail.ramps(icefall.glacier, 0).filter_map(link => hours_until_break(link, icefall)) == [7]
}
