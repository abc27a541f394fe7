import ../ice/ice_fixtures { one_storm }
import ../ice/weather { Climate }
import ../ladders/ladder_fixtures { tally }
import ../words
import ./players { Script }
import ./requests { Requests }
import ./season_fixtures { in_rubble, on_the_route, pair, run_to, single, upper }

test "asking again is foreseen afresh, and can lose a ladder that would have been saved" {
  var season = in_rubble(43)
  run_to(edit season, 44, ticks: -1)
  expect Prospect.of_asking(single, season) == Prospect.on_time
  season.have_collected(single)
  season.advance()
  expect Prospect.of(single, season) == :on_time
  expect Prospect.of_asking(single, season) == Prospect.lost_first
  expect Prospect.of_asking(upper, season) is none
}

test "a gale is only blamed if it's still blowing when the two hours are up" {
  // The gale lasts from hour 31 to hour 43.
  (ticks, prospect) = each((-1, Prospect.after_gale(2)), (0, Prospect.on_time))
  var season = in_rubble(40, weather: one_storm(:gale, 31))
  run_to(edit season, 41, ticks: ticks)
  expect Prospect.of_asking(single, season) == prospect
}

test "it's foreseen that a porter would hold base camp up until a gale starts" {
  var season = on_the_route(weather: one_storm(:gale, 5))
  run_to(edit season, 3, ticks: -1)
  expect Prospect.of_asking(pair, season) == Prospect.after_gale(14)

  season.have_collected(pair)
  expect run_to(edit season, 17, ticks: -1).is_empty() and tally(season.icefall) == (1, 2, 4, 0)
  expect season.advance().is_empty() and tally(season.icefall) == (0, 2, 5, 0)
}

// Asks for the ladder and watches it, by the referee's list of requests. Returns what the menu
// should have said.
fn in_hindsight(gap: Gap, take season: Season) -> Text {
  var requests = Requests(), ticks = 0
  requests.ask(gap, edit season)
  while season.icefall.bridges.has(gap) {
    if season.is_over() { return "season would end" }
    before = copy season.icefall
    due = requests.due_next(season)
    mishaps = season.advance()
    requests.check(before, due, season, mishaps)
    ticks += 1
  }

  if requests.outcomes.has(:dropped) { return "would be lost" }
  if not requests.outcomes.has(:held_up_by_gale) { return " 2 h" }
  "wait for the gale, and take it in {ticks / ticks_per_hour} h"
}

// Returns what the menu said.
fn check(gap: Gap, season: Season) -> Text {
  prospect = Prospect.of_asking(gap, season) else panic("the ladder is on the moraine")
  said = words.collection(prospect, false)
  due = in_hindsight(gap, season)
  expect said.contains(due) and said.contains("gale") == due.contains("gale")
  said
}

// The player follows the scout, but takes 40 hours off in every 80, so that ladders sink. Seventy
// ticks pass between checks, so that they fall all round the hour.
fn said_in_season(seed: Int, climate: Climate) -> List<Text> {
  var said = List<Text>()
  script = Script { glacier: seed, climate, player: :follower, hours_on: 40, hours_off: 40 }
  script.watch(season => {
    if season.icefall.tick % 70 != 0 { return }
    for gap in season.icefall.bridges.keys() {
      if season.icefall.is_on_moraine(gap) { said.push(check(gap, season)) }
    }
  })

  said
}

// A season takes some seconds, so the seeds are listed and not generated.
test "whatever the menu says of a collection comes true" {
  set_time_limit(10m)
  said = [(1, Climate.fair), (2, :wild), (3, :wild), (4, :wild), (5, :wild)].flat_map(
    ((seed, climate)) => said_in_season(seed, climate)
  )
  for kind in ["takes 2 h", "wait for the gale", "would be lost", "season would end"] {
    expect said.any(it => it.contains(kind))
  }
}
