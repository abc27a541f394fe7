// The season's results, and the controls of its time-lapse.
import icons { Icon }
import ../game
import ../ice/calendar { day_of, season_days, season_hours }
import ../ice/weather { Kind }
import ../ladders/icefall { ladder_count }
import ../panel/sky { StormIcon }
import ../season/film { hours_open, loads_by_day }
import ../words
import ./projector
import ./time_lapse { hue_of }

// The porters bring 300 loads, though the last 20 or so come too late to be carried up.
table verdict(loads: Int) -> Str {
  0         => "The high camp went hungry."
  1..=99    => "A thin season. The ice had the better of it."
  100..=179 => "The high camp got by, and the porters know your name."
  180..=239 => "A fine season. They'll ask for you next year."
  else      => "A true Keeper of the Icefall."
}

pub view Summary() {
  live loads = game.season.caravan.loads

  <section role="status">
    <h2>"The season is over"</h2>
    <p class="score"><b>"{@loads}"</b>" {words.loads(@loads)} delivered"</p>
    <p class="verdict">{verdict(@loads)}</p>
  </section>
  <dl class="results">
    <dt>"Porters who got through"</dt>
    <dd>"{game.season.caravan.finished} of {game.season.caravan.arrivals}"</dd>
    <dt>"Hours with a way up"</dt>
    <dd>"{hours_open(game.season.film)} of {season_hours}"</dd>
    <dt>"Ladders lost"</dt>
    <dd>"{game.season.icefall.lost} of {ladder_count}"</dd>
  </dl>
  <section>
    <h2>"Loads each day"</h2>
    <Days/>
    if game.climate == :wild { <StormyDays/> }
    <Projector/>
  </section>
}

view Days() {
  live days = loads_by_day(game.season.film)
  live most = max(@days.max() else 0, 1)

  <ol class="days">
    for index, loads in @days key index {
      <li class.ahead={index + 1 > day_of(projector.frame.tick)}>
        "{loads}"
        <span
          style.height="{4.0 * F64(loads) / F64(@most)}rem"
          style.background-color="hsl({hue_of(index + 1)} 85% 58%)"
        ></span>
      </li>
    }
  </ol>
}

// A mark under each day's bar for each storm that it had.
view StormyDays() {
  <div class="stormy-days">
    for day in 1..=season_days {
      <span>
        for storm in game.weather.on_day(day) {
          <span role="img" aria-label="{words.storm(storm.kind)} on day {day}">
            <StormIcon kind={storm.kind}/>
          </span>
        }
      </span>
    }
  </div>
  <small class="legend">
    for kind in Kind.all { <span><StormIcon kind={kind}/>{words.storm(kind)}</span> }
  </small>
}

view Projector() {
  live frame = projector.frame

  <input
    type="range"
    aria-label="Hour of the season"
    min="0"
    max={season_hours}
    value={projector.hour}
    on.input={projector.seek(value)}
  />
  <div class="reel">
    <button class="small" on.click={projector.toggle()}>
      <Icon name={if projector.is_playing { icons.pause } else { icons.play }}/>
      if projector.is_playing { "Pause time-lapse" } else { "Play time-lapse" }
    </button>
    <span class="moment">
      "Day {day_of(@frame.tick)} · {@frame.loads} {words.loads(@frame.loads)}"
    </span>
  </div>
}
