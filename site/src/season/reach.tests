// Holds the scout and the advice to a slow, plain model of the lines that are within reach. It
// tries every line, and takes the ramps, the landings and what a ladder bears from the porters'
// model.
import graph
import ../ice/calendar { ticks_per_hour }
import ../ice/weather { Climate }
import ../ladders/bridge { Bridge }
import ../ladders/icefall { Icefall }
import ../ladders/sag { Pack }
import ../porters/chart { bears_all_the_way, both_ways, foot_to_head }
import ../porters/ground { Ground }
import ../porters/route { Link }
import ./advice { Advice }
import ./line { Hop }
import ./order { Order }
import ./players { Script, lay_and_leave, new_season }
import ./report { Report }
import ./scout { open_sites }
import ./season { Season }
import ./what_if { objection_to }

type Crossing { link: Link, ladders: Int }

// A ladder at each dot, and each laid one as it is, swept, reseated and lashed.
fn possible_bridges(icefall: Icefall) -> List<Bridge> {
  orders = open_sites(icefall).map(site => Order { gap: site.gap, job: :lay })
    + icefall.bridges.keys()
      .flat_map(gap => [Order { gap, job: :reseat }, Order { gap, job: :lash }])
  swept = icefall.bridges.map((_, bridge) => Bridge { ..bridge, snow: 0 })
  icefall.bridges.values() + swept + orders.filter_map(order => order.preview(icefall))
}

// The scout takes no notice of gales.
fn crossings(
  bridges: [Bridge],
  pack: Pack,
  icefall: Icefall,
  heeds_gales: Bool = false,
) -> List<Crossing> {
  var found = chart.ramps(icefall).map(link => Crossing { link, ladders: 0 })
  for bridge in bridges {
    if not bears_all_the_way(bridge, pack, icefall, heeds_gales: heeds_gales) { continue }
    for link in both_ways(foot_to_head(bridge, icefall, icefall.tick)) {
      found.push(Crossing { link, ladders: if bridge.seat.rig == :single { 1 } else { 2 } })
    }
  }

  found
}

// Whether these links, from the moraine, can be carried on to the shelf with so many more ladders.
fn goes_on(so_far: [Link], ladders: Int, choices: [Crossing]) -> Bool {
  here = so_far.last()?.to.ground else Ground.moraine
  here == :shelf or choices.any(next => {
    next.link.from.ground == here
      and next.ladders <= ladders
      and so_far.all(link => link.from.ground != next.link.to.ground)
      and so_far.all(link => link.ladder is none or link.ladder != next.link.ladder)
      and goes_on(so_far + [next.link], ladders - next.ladders, choices)
  })
}

// Whether the ladders that are left can make a line for this pack out of some of these bridges.
fn can_join(bridges: [Bridge], pack: Pack, icefall: Icefall) -> Bool {
  goes_on([], 7 - icefall.lost, crossings(bridges, pack, icefall))
}

fn heaviest_over(bridges: [Bridge], icefall: Icefall) -> Pack? {
  Pack.all.last_where(pack => can_join(bridges, pack, icefall))
}

fn bridges_on(line: [Hop], icefall: Icefall) -> List<Bridge> {
  line.filter_map(hop => {
    gap = try hop.gap
    job = hop.job else return some(icefall.bridges[gap])
    some(Order { gap, job }.preview(icefall) else panic("the job can be done"))
  })
}

fn can_join_with_any_number(bridges: [Bridge], icefall: Icefall) -> Bool {
  links = crossings(bridges, :light, icefall).map(it => it.link)
  graph
    .reachable(
      [Ground.moraine],
      ground => links.filter(link => link.from.ground == ground).map(link => link.to.ground),
    )
    .has(:shelf)
}

fn check_scout(suggested: [Bridge], icefall: Icefall) {
  expect suggested.sum(bridge => bridge.ladders()) <= 7 - icefall.lost
  expect heaviest_over(suggested, icefall) == heaviest_over(possible_bridges(icefall), icefall)
  expect suggested.is_empty() or can_join(suggested, :light, icefall)
}

fn is_shut_only_by_gale(pack: Pack, icefall: Icefall) -> Bool {
  laid = icefall.bridges.values()
  can_join(laid, pack, icefall)
    and not goes_on([], 7, crossings(laid, pack, icefall, heeds_gales: true))
}

// What the advice has to say, if there's no way up, a gale shuts one or a ladder is loose.
fn words_due(suggested: [Bridge], icefall: Icefall) -> Literal? {
  if icefall.bridges.any((_, bridge) => bridge.loose_since is not none) { return "is loose" }
  if Pack.all.any(pack => is_shut_only_by_gale(pack, icefall)) { return "gale" }
  if can_join(icefall.bridges.values(), :light, icefall) { return none }
  if not can_join_with_any_number(possible_bridges(icefall), icefall) {
    return "ice leaves no line"
  }

  if suggested.is_empty() { return "Too few ladders" }

  if needs_more_than_spare(suggested, icefall) { return "Salvage" }
  is_laid = suggested.all(bridge => icefall.bridges.has(bridge.seat.gap))
  if not is_laid { return "Bridge the glowing gaps" }
  is_swept = suggested.any(bridge => {
    laid = icefall.bridges[bridge.seat.gap]
    laid.snow > 0 and bridge == Bridge { ..laid, snow: 0 }
  })

  if is_swept { "Sweep" } else { "Reseat or lash" }
}

fn needs_more_than_spare(suggested: [Bridge], icefall: Icefall) -> Bool {
  suggested.sum(it => it.ladders() - (icefall.bridges.get(it.seat.gap)?.ladders() else 0))
    > icefall.carried + icefall.stored
}

// The ladders off the line are to be salvaged just when they're needed, and a player who gives all
// the orders in turn is never refused.
fn check_orders(orders: [Order], suggested: [Bridge], take season: Season) {
  for gap in season.icefall.bridges.keys() {
    is_unused = suggested.all(bridge => bridge.seat.gap != gap)
    expect orders.has(Order { gap, job: :salvage })
      == (is_unused and needs_more_than_spare(suggested, season.icefall))
  }

  for order in orders {
    expect objection_to(order, season) is none
    season.give(order)
  }
}

// The model knows nothing of orders, so any that are waiting are canceled.
fn check(take season: Season) {
  while season.keeper.orders.first() is some(order) { season.cancel(order.gap) }
  icefall = copy season.icefall
  report = Report.of(season)
  suggested = bridges_on(report.suggestion.hops(), icefall)
  check_scout(suggested, icefall)
  check_orders(report.suggestion.orders(), suggested, season)

  // Until the clock moves, the only advice is how to begin.
  if icefall.tick == 0 { season.advance() }
  given = Advice.of(season, report)
  match words_due(suggested, icefall) {
    some(due) => expect "{given.headline}. {given.detail}".contains(due)
    none => expect given.headline != "There's no way up" and given != :gale
  }
}

fn check_season(seed: Int, climate: Climate) {
  check(new_season(seed, climate))
  Script { glacier: seed, climate, player: :erratic }.watch(season => {
    if season.icefall.tick % (5 * ticks_per_hour) == 0 { check(season) }
  })
}

// A season takes some seconds, so the seeds are listed and not generated.
test "the scout and the advice agree with the model, whatever the player has done" {
  set_time_limit(5m)
  check_season(each(1..=8), :fair)
}

test "they agree in wild weather" {
  set_time_limit(5m)
  check_season(each(1..=8), :wild)
}

test "they agree too when too few ladders are left, and when the ice leaves no line" {
  set_time_limit(2m)
  check(lay_and_leave(20, 80))
  check(lay_and_leave(97, 102))
}
