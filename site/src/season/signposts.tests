// Holds the advice and the refusals to what the flags say, and to what base camp then brings,
// whichever orders have been given and whichever ladders have been asked for.
import random { Rng }
import ../ice/calendar { ticks_per_hour }
import ../ice/weather { Climate }
import ../ladders/site { Gap }
import ../words
import ./advice { Advice }
import ./order { Order }
import ./players { Script }
import ./report { Report }
import ./season { Season }
import ./what_if { objection_to }

// What has to come up for the checks to have been put to use.
type Incident = salvage_flagged | line_short | mend_replaced | told_to_wait | collection_doomed

fn will_be_stored(gap: Gap, take season: Season) -> Bool {
  fall = season.icefall.bridges[gap].falls_at()
  while season.icefall.bridges.has(gap) and not season.is_over() { season.advance() }
  not season.icefall.bridges.has(gap) and fall != season.icefall.tick
}

// A refusal says to wait just when the order would be taken, were the ladders that base camp will
// bring the keeper's to salvage.
fn check_refusal(order: Order, season: Season, edit seen: Set<Incident>) {
  reason = objection_to(order, season) else return
  var supplied = copy season
  for gap, _ in season.base_camp.asked_at {
    if will_be_stored(gap, season) {
      supplied.give(Order { gap, job: :salvage })
    } else {
      seen.add(:collection_doomed)
    }
  }

  is_possible = objection_to(order, supplied) is none
  expect words.objection(reason).contains("Base camp is bringing") == is_possible
  if is_possible { seen.add(:told_to_wait) }
}

// Whether the keeper would run out of ladders, if given all the orders for the line.
fn is_short(wanted: [Order], take season: Season) -> Bool {
  for order in wanted {
    if not season.base_camp.is_collecting(order.gap) { season.give(order) }
  }

  season.keeper.orders.sum(order => order.ladders_needed(season.icefall))
    > season.icefall.carried + season.icefall.stored
}

fn check_advice(season: Season, report: Report, edit seen: Set<Incident>) {
  advice = Advice.of(season, report)
  wanted = report.suggestion.orders()
  on_ladders = wanted.filter(order => season.icefall.bridges.has(order.gap))
  flagged = on_ladders.filter(order => not season.base_camp.is_collecting(order.gap))
  expect Set.of(report.flagged(season.base_camp)) == Set.of(flagged)

  is_shut = advice.headline is "There's no way up" | "The keeper is on it"
  must_salvage = flagged.any(order => order.job == :salvage and not season.keeper.orders.has(order))
  expect advice.detail.contains("Salvage first") == (is_shut and must_salvage)
  if is_shut and must_salvage { seen.add(:salvage_flagged) }

  must_wait = is_shut and not must_salvage and is_short(wanted, season)
  expect advice.detail.contains("Base camp is bringing ladders") == must_wait
  if must_wait { seen.add(:line_short) }

  is_mend_replaced =
    on_ladders.any(order => order.job != :salvage) and flagged.all(order => order.job == :salvage)
  if is_mend_replaced and not (is_shut and must_salvage) {
    expect not advice.detail.contains("flag")
    if advice.headline == "A span sags too far" { seen.add(:mend_replaced) }
  }
}

// Gives some of the scout's orders, and asks for some of the ladders on the moraine.
fn check_some_orders(take season: Season, report: Report, edit rng: Rng, edit seen: Set<Incident>) {
  while season.keeper.orders.first() is some(order) { season.cancel(order.gap) }
  wanted = report.suggestion.orders()
  for order in wanted {
    if rng.chance(0.5) and objection_to(order, season) is none { season.give(order) }
  }

  for gap in season.icefall.bridges.keys() {
    if season.icefall.is_on_moraine(gap) and rng.chance(0.7) { season.have_collected(gap) }
  }

  check_advice(season, report, edit seen)
  for order in wanted { check_refusal(order, season, edit seen) }
}

// The player follows the scout, but takes 40 hours off in every 60, so that the way shuts.
fn check_season(seed: Int, climate: Climate, edit seen: Set<Incident>) {
  var rng = random.new(seed)
  script = Script { glacier: seed, climate, player: :follower, hours_on: 20, hours_off: 40 }
  script.watch(season => {
    if season.icefall.tick % ticks_per_hour != 0 { return }
    report = Report.of(season)
    for _ in 0..4 { check_some_orders(season, report, edit rng, edit seen) }
  })
}

// A season takes some seconds, so the seeds are listed and not generated.
test "the advice and the refusals ask only for what's flagged, or say to wait for base camp" {
  set_time_limit(10m)
  climate = each(Climate.fair, Climate.wild)
  var seen = Set<Incident>()
  for seed in 1..=6 { check_season(seed, climate, edit seen) }
  expect Incident.all.filter(incident => not seen.has(incident)) == []
}
