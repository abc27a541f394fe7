// What will come of a collection, if the player gives no more orders.
import ../ice/calendar { ticks_per_hour }
import ../ladders/site { Gap }
import ./base_camp { hours_to_collect }
import ./season { Season }

// A ladder is on time even if base camp has to wait for a porter to step off. The hours are whole
// ones that will pass before it's in the store.
pub type Prospect = on_time | after_gale(hours: Int) | lost_first | season_ends_first

// Returns none if base camp can't be asked for this ladder.
pub fn Prospect.of_asking(gap: Gap, take season: Season) -> Prospect? {
  season.have_collected(gap) catch _ { return none }
  Prospect.of(gap, season)
}

// For a ladder that has been asked for. A porter who is on it can hold base camp up until a gale
// starts, and where they'll be can't be told without playing the season on.
pub fn Prospect.of(gap: Gap, take season: Season) -> Prospect {
  now = season.icefall.tick
  due = season.base_camp.asked_at[gap] + hours_to_collect * ticks_per_hour
  var is_delayed = false
  while season.base_camp.is_collecting(gap) {
    if season.is_over() { return :season_ends_first }
    if season.icefall.bridges[gap].has_fallen_by(season.icefall.tick + 1) { return :lost_first }
    season.advance()
    if season.icefall.tick >= due and season.icefall.is_in_gale() { is_delayed = true }
  }

  if is_delayed { :after_gale((season.icefall.tick - now) / ticks_per_hour) } else { :on_time }
}
