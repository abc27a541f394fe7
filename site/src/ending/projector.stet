// Plays the time-lapse, once the season is over.
import ../game
import ../ice/calendar { season_hours }

const time_per_frame = 60ms

pub var hour = 0
pub var is_playing = false

// A new season's film is shorter, for the moment before `hour` is wound back.
pub live frame = game.season.film[min(@hour, game.season.film.size - 1)]

pub fn toggle() {
  if @hour == season_hours { @hour = 0 }
  @is_playing = not @is_playing
}

pub fn seek(to: Int) {
  @is_playing = false
  @hour = to
}

// Someone who has asked for less motion gets the last frame, which shows every trail.
task begin {
  restart on game.is_over

  @is_playing = game.is_over and not Window.matches_media("(prefers-reduced-motion: reduce)")
  @hour = if game.is_over and not @is_playing { season_hours } else { 0 }
}

task play {
  run while @is_playing

  while @hour < season_hours {
    await sleep(time_per_frame)
    @hour += 1
  }

  @is_playing = false
}
