// Breaks a sheet of ice into blocks. Each is the ice that's nearest to one point of a rough grid.
import math { tau }
import random { Rng }
import ./outline { Outline }
import ./point { Point }
import ./valley

const rows = 11
const row_height = 8.4
const column_width = 8.6
const crack_width = 1.1

// The outline is measured from the center.
pub data Fragment { center: Point, outline: Outline }

// The sheet starts out wholly under the shelf.
pub fn fracture(edit rng: Rng) -> List<Fragment> {
  centers = scatter(edit rng)
  centers.map(center => Fragment { center, outline: chipped(cell(center, centers), edit rng) })
}

pub fn between(edit rng: Rng, low: F64, high: F64) -> F64 { low + (high - low) * rng.float() }

fn scatter(edit rng: Rng) -> List<Point> {
  // The rows are slanted, so that a row's blocks break from the shelf one after another.
  slant = if rng.chance(0.5) { 0.17 } else { -0.17 }
  var centers = List<Point>()
  for row in 0..rows {
    columns = 5 + row % 2
    for column in 0..columns {
      x = valley.middle + (F64(column) - F64(columns - 1) / 2.0) * column_width
      y = valley.shelf_edge - F64(row + 1) * row_height + (x - valley.middle) * slant
      centers.push(Point(x + between(edit rng, -1.7, 1.7), y + between(edit rng, -1.9, 1.9)))
    }
  }

  centers
}

fn cell(center: Point, centers: [Point]) -> Outline {
  var outline = Outline.box(-4.4, -5.2, 4.4, 5.2)
  for other in centers {
    if other == center { continue }
    outline = outline.cut((other - center).unit(), (center.distance_to(other) - crack_width) / 2.0)
  }

  outline
}

fn chipped(take outline: Outline, edit rng: Rng) -> Outline {
  for _ in 0..5 {
    direction = Point.heading(between(edit rng, 0.0, tau))
    outline = outline.cut(direction, outline.reach(direction) * between(edit rng, 0.86, 0.96))
  }

  outline
}
