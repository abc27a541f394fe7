// The valley at one tick. Its children are drawn on top of the ice.
import ../ice/calendar { ticks_per_hour }
import ../ice/glacier { Glacier }
import ../ice/valley
import ./blocks { Blocks }
import ./camps { Camps }
import ./scenery { Scenery, ShelfWall }

pub view ValleyMap(label: Str, glacier: Glacier, tick: Int, children: view()) {
  live hour = tick / ticks_per_hour

  // Looking an hour ahead has each block drawn before its tip comes out from under the shelf.
  live exposed = glacier.exposed((@hour + 1) * ticks_per_hour)

  <svg class="valley" viewBox="0 0 {valley.width} {valley.height}" role="img" aria-label={label}>
    <ShelfWall/>
    <Blocks glacier={glacier} blocks={@exposed} tick={tick}/>
    <Scenery/>
    <Camps/>
    children()
  </svg>
}
