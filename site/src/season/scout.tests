import ../ice/glacier { Glacier }
import ../ice/ice_fixtures { one_crevasse, one_storm, slab }
import ../ladders/ladder_fixtures { before_storm, creep_to, slacken_by_20 }
import ../ladders/sag { Pack }
import ../porters/trail
import ./opening
import ./order { Order }
import ./outlook { Outlook }
import ./players { Script, lay_and_leave, suggested_gaps }

test "the scout keeps to a ladder that lands on the shelf, and doesn't ask for another" {
  var icefall = Icefall(Glacier([
    slab(10.0, 53.0),
    slab(0.0, 8.4),
    slab(14.0, 53.0, x: 50.0),
    slab(0.0, 12.0, x: 50.0),
  ]))
  gap = Gap { first: 0, second: 1 }
  expect suggested_gaps(icefall) == [gap]
  icefall.lay(gap, :single)
  expect suggested_gaps(icefall) == [gap]
}

test "wherever a crevasse is, it glows just when a ladder there would open the way" {
  gap = Gap { first: 0, second: 1 }
  lip = 2.05 + 0.5 * F64(each(0..104))
  width = each(1.2, 3.0, 5.0, 6.2, 7.0)
  icefall = Icefall(Glacier([slab(lip + width, 70.0), slab(-10.0, lip)]))

  var bridged = copy icefall
  Order { gap, job: :lay }.carry_out(edit bridged) catch :no_foothold | :bears_nobody {}
  would_open =
    trail.trace_way(icefall, :light) is none and trail.trace_way(bridged, :light) is not none
  expect suggested_gaps(icefall).has(gap) == would_open
}

test "the scout's line takes no more ladders than are left, and bears everyone" {
  icefall = lay_and_leave(13, 32).icefall
  expect (icefall.placed(), icefall.carried + icefall.stored) == (5, 2)
  expect Pack.all.filter(pack => trail.trace_way(icefall, pack) is not none) == [Pack.light]
  line = suggest(icefall, open_sites(icefall)).hops()
  expect 0 < line.sum(hop => hop.ladders) <= 7
    and line.all(hop => hop.keeps_bearing(:heavy, icefall))
}

test "the opening line bears everyone, if a line can" {
  icefall = Icefall(opening.glacier(62))
  gaps = suggested_gaps(icefall)
  expect not gaps.is_empty() and not gaps.has(Gap { first: 11, second: 16 })
  for gap in gaps {
    expect Outlook.after(Order { gap, job: :lay }, icefall) is some(:resting(_, some(:heavy), _))
  }

  expect gaps.sum(gap => Order { gap, job: :lay }.ladders_needed(icefall)) <= 7
}

fn jobs_after(hours: Int, width: F64, widening: F64) -> List<Job> {
  var icefall = Icefall(one_crevasse(width, widening: widening))
  icefall.lay(Gap { first: 0, second: 1 }, :single)
  creep_to(edit icefall, hours)
  suggest(icefall, open_sites(icefall)).orders().map(order => order.job)
}

test "a ladder is to be mended once its countdown starts, in a way that will last" {
  // It slips in the 34th hour, and the crevasse is then 3 meters wide.
  expect jobs_after(21, 2.0, 0.03).is_empty()
  expect jobs_after(each(22, 34), 2.0, 0.03) == [Job.reseat]

  // By now it's loose, and would slip again in 4 hours if it were only reseated.
  expect jobs_after(11, 2.0, 0.11) == [Job.lash]
}

fn jobs_at(hour: Int, take icefall: Icefall) -> List<Job> {
  creep_to(edit icefall, hour)
  suggest(icefall, open_sites(icefall)).orders().map(order => order.job)
}

test "the scout asks for a sweep once snow bars a pack, if that's all that the ladder needs" {
  expect jobs_at(39, before_storm(:snowfall)).is_empty()
  expect jobs_at(each(40, 60), before_storm(:snowfall)) == [Job.sweep]

  // This one would still slip in the 34th hour.
  var slipping = Icefall(one_crevasse(2.0, widening: 0.03), weather: one_storm(:snowfall, 12))
  slipping.lay(Gap { first: 0, second: 1 }, :single)
  expect jobs_at(30, slipping) == [Job.reseat]
}

test "the scout asks for nothing before or during a gale that bars heavy packs" {
  var icefall = before_storm(:gale)
  slacken_by_20(edit icefall)
  expect jobs_at(each(29, 30, 41), icefall).is_empty()
}

// The one ladder that shuts heavy packs out of a line that's otherwise good for a day, if this job
// would cure it.
fn only_weak_ladder(icefall: Icefall, job: Job) -> Gap? {
  way = try trail.way_over_ice(icefall, :light, trail.trailhead)
  if trail.trace_way(icefall, :heavy) is not none { return none }
  bridges = way.filter_map(link => link.ladder).map(gap => icefall.bridges[gap])
  [weak] = bridges.filter(bridge => not icefall.would_hold(bridge, :heavy)) else return none
  cured = Outlook.after(Order { gap: weak.seat.gap, job }, icefall)
  if cured is not some(:resting(_, some(:heavy), _)) { return none }

  hours_left = bridges.filter_map(bridge => Outlook.of(bridge, icefall).hours_left())
    + way.filter_map(link => hours_until_break(link, icefall))
  if hours_left.all(hours => hours >= 24) { weak.seat.gap } else { none }
}

// Returns the hours at which this job was all that heavy packs needed.
fn check_cures(job: Job, script: Script) -> Int {
  var times = 0
  script.watch(season => {
    icefall = season.icefall
    is_due = icefall.tick % ticks_per_hour == 0 and not icefall.is_in_gale()
    if is_due and only_weak_ladder(icefall, job) is some(gap) {
      expect suggest(icefall, open_sites(icefall)).orders() == [Order { gap, job }]
      times += 1
    }
  })

  times
}

test "the scout asks for a reseat and nothing else, when that's all that heavy packs need" {
  set_time_limit(2m)
  script = Script { glacier: each(13, 17, 30, 88), player: :follower, hours: 100 }
  expect check_cures(:reseat, script) > 0
}

test "the scout asks for a sweep and nothing else, when that's all that heavy packs need" {
  set_time_limit(5m)
  var times = 0
  for glacier in 1..=6 {
    times += check_cures(:sweep, Script { glacier, climate: :wild, player: :follower })
  }

  expect times > 0
}
