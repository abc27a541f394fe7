// The parts of the picture that never move. They run on past the map's edges, to fill any window.
import random
import ../ice/fracture { between }
import ../ice/point { Point }
import ../ice/valley
import ./svg

const margin = 70.0

pub view Scenery() {
  <Shelf/>
  <Ridge seed={3}/>
  <g transform="translate({valley.width} 0) scale(-1 1)"><Ridge seed={8}/></g>
  <Moraine/>
}

// Fills from a ragged line at `edge` to `far`.
fn bank(edge: F64, far: F64) -> Text {
  var rng = random.new(1)
  line =
    List.filled_by(101, i => Point(2.0 * F64(i) - margin, edge + between(edit rng, -0.22, 0.22)))
  svg.closed_path(line + [Point(valley.width + margin, far), Point(-margin, far)])
}

const shelf = bank(valley.shelf_edge, -margin)
const moraine = bank(valley.moraine_edge, valley.height + margin)

// This is drawn behind the blocks, and shows in the crevasses between them.
pub view ShelfWall() {
  <path d={shelf} fill="#0f3a5e" transform="translate(0 3.4)"/>
  <path d={shelf} fill="#17618f" transform="translate(0 2.2)"/>
  <path d={shelf} fill="#3b9fc7" transform="translate(0 1.25)"/>
  <path d={shelf} fill="#9edcee" transform="translate(0 0.5)"/>
}

view Shelf() {
  <path class="shelf" d={shelf}/>
  <path
    class="drift"
    d="M-9 3q12-4 25-1q-13-1-25 1M42 5.6q9-3 21-1.5q-11-.2-21 1.5M8 6q6-1.6 12-.6q-6-.1-12 .6M40 1q8-2 17-.6q-9-.3-17 .6"
  />
}

const ridge_rows = 17
const ridge_columns = 14

// The rock wall on the left, as a mesh of triangles. Returns a path for each of four shades.
fn ridge_facets(seed: Int) -> List<Text> {
  var rng = random.new(seed)
  mesh = List.filled_by(ridge_rows, row => List.filled_by(ridge_columns, column => {
    y = F64(row) * 4.0 - 9.0
    shoulder = max(valley.shelf_edge - 1.0 - y, 0.0) * 1.6
    x = 3.2 - y * 0.08 - shoulder - F64(column * (column + 7)) * 0.33
    Point(x + between(edit rng, -0.9, 0.9), y + between(edit rng, -1.5, 1.5))
  }))

  var shades = List.filled(4, Text(""))
  for row in 1..ridge_rows {
    for column in 1..ridge_columns {
      for corner in [mesh[row - 1][column], mesh[row][column - 1]] {
        shade = if column > 1 and rng.chance(0.14) { 3 } else { rng.below(3) }
        shades[shade] += svg.closed_path([mesh[row - 1][column - 1], corner, mesh[row][column]])
      }
    }
  }

  shades
}

view Ridge(seed: Int) {
  for shade, path in ridge_facets(seed) key shade { <path class="rock shade-{shade}" d={path}/> }
}

fn stones(seed: Int) -> Text {
  var rng = random.new(seed), path = ""
  for _ in 0..420 {
    // They lie thickest along the edge of the ice.
    at = Point(
      between(edit rng, -35.0, 95.0),
      valley.moraine_edge + 0.2 + 14.0 * rng.float().powi(3),
    )
    size = between(edit rng, 0.12, if at.y < valley.moraine_edge + 1.0 { 0.6 } else { 0.3 })
    path += svg.closed_path(
      List.filled_by(5, i => at + Point.heading(F64(i) * 1.26 + rng.float()) * size)
    )
  }

  path
}

view Moraine() {
  <path class="moraine" d={moraine}/>
  <path class="dark-stones" d={stones(1)}/>
  <path class="pale-stones" d={stones(2)}/>
}
