// What will come of a collection, if the player gives no more orders.
import ../ice/calendar { ticks_per_hour }
import ../ladders/site { Gap }
import ./base_camp { hours_to_collect }
import ./season { Season }

// A ladder is on time even if base camp has to wait for a porter to step off. The hours are whole
// ones that will pass before it's in the store.
pub type Prospect = on_time | after_gale(hours: Int) | lost_first | season_ends_first

pub fn Prospect.is_stored(self) -> Bool { self is :on_time | :after_gale(_) }

// Returns none if base camp can't be asked for this ladder.
pub fn Prospect.of_asking(gap: Gap, take season: Season) -> Prospect? {
  season.have_collected(gap) catch _ { return none }
  Prospect.of(gap, season)
}

// For a ladder that has been asked for. A porter who is on it can hold base camp up until a gale
// starts, and where they'll be can't be told without playing the season on.
pub fn Prospect.of(gap: Gap, season: Season) -> Prospect {
  now = season.icefall.tick
  due = season.base_camp.asked_at[gap] + hours_to_collect * ticks_per_hour
  var trial = copy season, is_delayed = false
  while trial.base_camp.is_collecting(gap) {
    if trial.is_over() { return :season_ends_first }
    if trial.icefall.bridges[gap].has_fallen_by(trial.icefall.tick + 1) { return :lost_first }
    trial.advance()
    if trial.icefall.tick >= due and trial.icefall.is_in_gale() { is_delayed = true }
  }

  if is_delayed { :after_gale((trial.icefall.tick - now) / ticks_per_hour) } else { :on_time }
}
