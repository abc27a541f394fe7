// Ladders in snow and in gales, over a span of 3 meters. Each storm lasts from hour 30 to hour 42.
import ../ice/calendar { ticks_per_hour }
import ./bridge { Porter }
import ./icefall { Icefall, Refusal }
import ./ladder_fixtures { before_storm, below, creep_to, cross, slacken_by_20 }
import ./sag { Pack }
import ./site { Gap, Rig }

const gap = Gap { first: 0, second: 1 }

fn heaviest(icefall: Icefall) -> Pack? {
  Pack.all.last_where(pack => icefall.would_hold(icefall.bridges[gap], pack))
}

fn sags(icefall: Icefall) -> List<Int> {
  bridge = icefall.bridges[gap]
  Pack.all.map(pack => bridge.slack + sag.sag(300, pack, snow: bridge.snow))
}

test "snow bars heavy packs after 10 hours and medium ones after 12, and stays until it's swept" {
  var icefall = before_storm(:snowfall)
  creep_to(edit icefall, 39)
  expect icefall.bridges[gap].snow == 135 and sags(icefall)[2] == 286
  expect heaviest(icefall) == :heavy
  creep_to(edit icefall, 40)
  expect sags(icefall)[2] == 303 and heaviest(icefall) == :medium
  creep_to(edit icefall, each(42, 100))
  expect sags(icefall)[..2] == [281, 309] and heaviest(icefall) == :light
  icefall.sweep(gap)
  expect sags(icefall)[2] == 135 and heaviest(icefall) == :heavy
  expect icefall.sweep(gap) fails Refusal.no_snow
}

test "a lashed pair gathers snow as one ladder, and reseating or lashing sheds it" {
  (rig, after) = each((Rig.single, Rig.single), (Rig.single, Rig.lashed), (Rig.lashed, Rig.lashed))
  var icefall = before_storm(:snowfall, rig: rig)
  creep_to(edit icefall, 34, ticks: 39)
  expect icefall.bridges[gap].snow == 60
  icefall.reseat(gap, after)
  expect icefall.bridges[gap].snow == 0
  creep_to(edit icefall, 50)
  expect icefall.bridges[gap].snow == 120
}

test "nobody steps onto a ladder that the next hour's snow would bend too far" {
  var icefall = before_storm(:snowfall)
  creep_to(edit icefall, 39, ticks: 1)
  expect icefall.holds_now(icefall.bridges[gap], :heavy)
  expect not icefall.board(gap, Porter { id: 0, pack: :heavy }, below)
}

test "snow adds nothing to the slack that a porter leaves" {
  var icefall = before_storm(:snowfall)
  creep_to(edit icefall, 38)
  cross(edit icefall, :heavy)
  expect icefall.bridges[gap].slack == 3
}

test "a gale bars heavy packs from a slack single ladder, but not from a lashed pair" {
  (rig, in_gale) = each((Rig.single, Pack.medium), (Rig.lashed, Pack.heavy))
  var icefall = before_storm(:gale, rig: rig)
  slacken_by_20(edit icefall)
  expect sags(icefall)[1..] == [126, 155]
  creep_to(edit icefall, 29)
  expect heaviest(icefall) == :heavy
  while icefall.tick < 42 * ticks_per_hour - 1 {
    icefall.creep()
    expect heaviest(icefall) == in_gale
  }

  icefall.creep()
  expect heaviest(icefall) == :heavy
}

test "a ladder that's reseated just before a gale bears everyone" {
  var icefall = before_storm(:gale)
  slacken_by_20(edit icefall)
  creep_to(edit icefall, 29, ticks: 39)
  icefall.reseat(gap, :single)
  creep_to(edit icefall, 30)
  expect sags(icefall)[2] == 135 and heaviest(icefall) == :heavy
}

test "no ladder is laid or lifted from the first tick of a gale to its last" {
  var icefall = before_storm(:gale), bare = Icefall(icefall.glacier, weather: icefall.weather)
  ticks = each(0, 12 * ticks_per_hour - 1)
  creep_to(edit icefall, 30, ticks: ticks)
  creep_to(edit bare, 30, ticks: ticks)
  expect bare.lay(gap, :single) fails Refusal.gale
  expect icefall.reseat(gap, each(Rig.single, Rig.lashed)) fails Refusal.gale
  expect icefall.salvage(gap) fails Refusal.gale
  expect icefall.collect(gap) fails Refusal.gale
  creep_to(edit icefall, 42)
  icefall.salvage(gap)
}
