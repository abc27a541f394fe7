// The choice of weather.
import icons { Icon }
import ../game

pub view WeatherChoice() {
  <div class="segmented choice" role="group" aria-label="Weather">
    <button aria-pressed={game.climate == :fair} on.click={game.choose(:fair)}>
      <Icon name={icons.sun}/>"Fair weather"
    </button>
    <button aria-pressed={game.climate == :wild} on.click={game.choose(:wild)}>
      <Icon name={icons.cloud_snow}/>"Wild weather"
    </button>
  </div>
}
