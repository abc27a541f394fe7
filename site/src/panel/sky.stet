// The choice of weather, and its forecast.
import icons { Icon }
import ../game
import ../ice/calendar { ticks_per_hour }
import ../ice/weather { Kind, Storm }
import ../words

pub view WeatherChoice() {
  <div class="segmented choice" role="group" aria-label="Weather">
    <button aria-pressed={game.climate == :fair} on.click={game.choose(:fair)}>
      <Icon name={icons.sun}/>"Fair weather"
    </button>
    <button aria-pressed={game.climate == :wild} on.click={game.choose(:wild)}>
      <Icon name={icons.cloud_snow}/>"Wild weather"
    </button>
  </div>
}

pub view Forecast() {
  live storms = game.weather.forecast(game.tick)

  <ul class="forecast" aria-label="Forecast">
    for storm in @storms { <Countdown storm={storm}/> }
    if @storms.is_empty() {
      <li class="clear"><Icon name={icons.sun}/>"No storm in the next day"</li>
    }
  </ul>
}

view Countdown(storm: Storm) {
  live has_started = game.tick >= storm.starts()
  live hours =
    ((if @has_started { storm.ends() } else { storm.starts() }) - game.tick) / ticks_per_hour

  <li class.started={@has_started}>
    <StormIcon kind={storm.kind}/>
    <span>
      <b>"{words.storm(storm.kind)} "</b>
      "{if @has_started { "ends" } else { "starts" }} in {words.hours(@hours)}"
    </span>
  </li>
}

pub view StormIcon(kind: Kind) {
  <Icon name={if kind == :gale { icons.wind } else { icons.snowflake }}/>
}
