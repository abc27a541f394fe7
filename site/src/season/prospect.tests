// Holds what the menu says of a collection to what then happens, by the referee's list of requests.
import ../ice/weather { Climate }
import ../words
import ./base_camp { can_collect }
import ./players { Script }
import ./requests { Requests }

// Asks for the ladder and watches. Returns what the menu should have said.
fn in_hindsight(gap: Gap, take season: Season) -> Text {
  var requests = Requests(), ticks = 0
  requests.ask(gap, edit season)
  while season.icefall.bridges.has(gap) {
    if season.is_over() { return "season would end" }
    before = copy season.icefall
    due = requests.due_next(season)
    mishaps = season.advance()
    requests.check(before, due, season, mishaps)
    ticks += 1
  }

  if requests.outcomes.has(:dropped) { return "would be lost" }
  if not requests.outcomes.has(:held_up_by_gale) { return " 2 h" }
  "wait for the gale, and take it in {ticks / ticks_per_hour} h"
}

// Returns what the menu said.
fn check(gap: Gap, season: Season) -> Text {
  prospect = Prospect.of_asking(gap, season) else panic("the ladder is on the moraine")
  said = words.collection(prospect, false)
  due = in_hindsight(gap, season)
  expect said.contains(due) and said.contains("gale") == due.contains("gale")
  said
}

// The player follows the scout, but takes 40 hours off in every 80, so that ladders sink. Seventy
// ticks pass between checks, so that they fall all round the hour.
fn said_in_season(seed: Int, climate: Climate) -> List<Text> {
  var said = List<Text>()
  script = Script { glacier: seed, climate, player: :follower, hours_on: 40, hours_off: 40 }
  script.watch(season => {
    if season.icefall.tick % 70 != 0 { return }
    for gap in season.icefall.bridges.keys() {
      if can_collect(gap, season.icefall) { said.push(check(gap, season)) }
    }
  })

  said
}

// A season takes some seconds, so the seeds are listed and not generated.
test "whatever the menu says of a collection comes true" {
  set_time_limit(10m)
  said = [(1, Climate.fair), (2, :wild), (3, :wild), (4, :wild), (5, :wild)].flat_map(
    ((seed, climate)) => said_in_season(seed, climate)
  )
  for kind in ["takes 2 h", "wait for the gale", "would be lost", "season would end"] {
    expect said.any(it => it.contains(kind))
  }
}
