// The figures and the clock, for a season that's being played.
import icons { Icon }
import ../game
import ../ice/calendar { day_of, season_days, season_hours, ticks_per_hour }
import ../ladders/sag { Pack }
import ../map/ladders { SpareLadder }
import ../map/people { PorterIcon }
import ../season/advice { Advice }
import ../words
import ./sky { Forecast, WeatherChoice }

pub view Dashboard() {
  live advice = Advice.of(game.season, game.report)

  <section aria-label="The season">
    <p class="score">
      <b>"{game.season.caravan.loads}"</b>" {words.loads(game.season.caravan.loads)} delivered"
    </p>
    <ClockControls/>
    if game.tick == 0 { <WeatherChoice/> } else if game.climate == :wild { <Forecast/> }
  </section>
  <div class="advice" class.urgent={@advice.is_urgent} role="status">
    <strong>{@advice.headline}</strong>
    <p>{@advice.detail}</p>
  </div>
  <Packs/>
  <Ladders/>
}

view ClockControls() {
  <div class="clock">
    <label>
      <span class="day">"Day {day_of(game.tick)} of {season_days}"</span>
      <progress max={season_hours} value={game.tick / ticks_per_hour}></progress>
    </label>
    <button
      class="icon"
      aria-label={if game.is_running { "Pause" } else { "Play" }}
      on.click={game.toggle_clock()}
    >
      <Icon name={if game.is_running { icons.pause } else { icons.play }}/>
    </button>
    <button
      class="icon"
      aria-label="Fast"
      aria-pressed={game.is_fast}
      on.click={game.toggle_speed()}
    >
      <Icon name={icons.fast_forward}/>
    </button>
  </div>
}

view Packs() {
  <section>
    <header>
      <h2>"Porters"</h2>
      <small class="turned-back">"{game.season.caravan.turned_back} turned back"</small>
    </header>
    <ul class="packs">
      for pack in Pack.all {
        waiting =
          game.season.caravan.walkers.count(it => it.porter.pack == pack and it.plan == :wait)
        is_open = game.report.open_to.has(pack)
        <li>
          <PorterIcon pack={pack}/>
          <span class="kind">
            <b>{pack.name}</b>
            <small>"{pack.loads} {words.loads(pack.loads)} · {pack.kilograms} kg"</small>
          </span>
          <span class="passage" class.blocked={not is_open or waiting > 0}>
            if waiting > 0 {
              "{waiting} waiting"
            } else if is_open {
              "way open"
            } else {
              "no way up"
            }
          </span>
        </li>
      }
    </ul>
  </section>
}

view Ladders() {
  <section>
    <header>
      <h2>"Ladders"</h2>
      <small class="activity">{words.activity(game.season.keeper.activity)}</small>
    </header>
    <dl class="tally">
      <Tally name="placed" count={game.season.icefall.placed()}/>
      <Tally name="carried" count={game.season.icefall.carried}/>
      <Tally name="stored" count={game.season.icefall.stored}/>
      <Tally name="lost" count={game.season.icefall.lost}/>
    </dl>
  </section>
}

view Tally(name: Literal, count: Int) {
  <div class={name}>
    <dt>
      {name}
      <svg viewBox="-3.6 -3 7.2 3.2" aria-hidden="true">
        for place in 0..count {
          <g transform="translate({F64(place) - F64(count - 1) / 2.0})"><SpareLadder/></g>
        }
      </svg>
    </dt>
    <dd>"{count}"</dd>
  </div>
}
