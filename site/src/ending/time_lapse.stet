// The map of a season that's over. The trail leaves its earlier lines behind, as in a long
// exposure.
import ../game
import ../ice/calendar { day_of, season_days }
import ../map/ladders { Ladder, Store }
import ../map/people { Porters }
import ../map/storm { Storms }
import ../map/svg
import ../map/valley_map { ValleyMap }
import ./projector

const hours_between_traces = 2

// The days run from blue, through magenta, to orange.
pub fn hue_of(day: Int) -> Int { 215 + (day - 1) * 170 / (season_days - 1) }

pub view TimeLapse() {
  live frame = projector.frame

  <ValleyMap label="A time-lapse of the season" glacier={game.glacier} tick={@frame.tick}>
    <Storms weather={game.weather} tick={@frame.tick}/>
    for hour in 0..=projector.hour by hours_between_traces { <Trace hour={hour}/> }
    <g class="latest"><Trace hour={projector.hour}/></g>
    for bridge in @frame.bridges key bridge.seat.gap {
      <Ladder bridge={bridge} glacier={game.glacier} tick={@frame.tick}/>
    }
    <Store ladders={@frame.stored}/>
    <Porters
      walkers={@frame.walkers}
      bridges={@frame.bridges}
      glacier={game.glacier}
      tick={@frame.tick}
    />
  </ValleyMap>
}

view Trace(hour: Int) {
  frame = game.season.film[hour]

  if not frame.way.is_empty() {
    <polyline
      class="trace"
      stroke="hsl({hue_of(day_of(frame.tick))} 85% 58%)"
      points={svg.points(frame.way)}
    />
  }
}
