// Falling snow and wind. They move with the game's clock, so they stop when it does.
import random
import ../ice/fracture { between }
import ../ice/point { Point }
import ../ice/weather { Weather }
import ./svg

// Each is one square tile, this many meters wide, that's repeated over the whole window.
const tile = 24.0

pub view Storms(weather: Weather, tick: Int) {
  if weather.has(:snowfall, tick) {
    <pattern id="snowflakes" width={tile} height={tile} patternUnits="userSpaceOnUse">
      <path class="flake-edge" d={flakes}/>
      <path class="flake" d={flakes}/>
    </pattern>
    <g class="snowfall"><Sheet fill="url(#snowflakes)" moved={Point(0.02, 0.07) * F64(tick)}/></g>
  }
  if weather.has(:gale, tick) {
    <pattern id="gusts" width={tile} height={tile} patternUnits="userSpaceOnUse">
      <path class="gust" d={gusts}/>
    </pattern>
    <g class="gale"><Sheet fill="url(#gusts)" moved={Point(0.31, 0.0) * F64(tick)}/></g>
  }
}

view Sheet(fill: Literal, moved: Point) {
  <rect class="overcast" x="-100" y="-100" width="260" height="260"/>
  <rect
    class="sheet"
    x="-124"
    y="-124"
    width="284"
    height="284"
    fill={fill}
    transform={svg.moved(Point(moved.x % tile, moved.y % tile))}
  />
}

// One point in each cell of a grid on the tile, with `room` to spare on its right and below it.
fn scatter(columns: Size, rows: Size, room: Point) -> List<Point> {
  var rng = random.new(1)
  List.filled_by(
    columns * rows,
    cell => Point(
      (F64(cell % columns) + between(edit rng, 0.1, 0.9)) / F64(columns) * (tile - room.x),
      (F64(cell / columns) + between(edit rng, 0.1, 0.9)) / F64(rows) * (tile - room.y),
    ),
  )
}

// They're stars, so that none is taken for a dot.
const flakes = scatter(5, 5, Point(0.6, 0.6))
  .map(at => "M{svg.pair(at)}m.26 0v.6m-.26-.45l.52.3m0-.3l-.52.3")
  .join("")

const gusts = scatter(2, 4, Point(7.0, 1.0))
  .map(at => "M{svg.pair(at)}m0 .8q2-.4 4 0t2.4-.2q.3-.6-.4-.6")
  .join("")
