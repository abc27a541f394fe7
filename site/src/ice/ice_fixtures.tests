// Glaciers of plain slabs, on which a test's answers can be worked out by hand.
import ./calendar { season_hours }
import ./glacier { Block, Glacier }
import ./outline { Outline }
import ./point { Point, Pose }
import ./weather { Kind, Storm, Weather }

// A slab that's 10 meters wide, and slides `speed` meters downhill each hour.
pub fn slab(top: F64, bottom: F64, x: F64 = 30.0, speed: F64 = 0.0) -> Block {
  half = (bottom - top) / 2.0
  Block {
    outline: Outline.box(-5.0, -half, 5.0, half),
    track: List.filled_by(season_hours + 1, hour => Pose {
      center: Point(x, top + half + speed * F64(hour)),
    }),
  }
}

// Block 0 reaches the moraine, and block 1 the shelf. The crevasse between them has its upper lip
// at y = 28, and widens by `widening` meters an hour.
pub fn one_crevasse(width: F64, widening: F64 = 0.0) -> Glacier {
  Glacier([slab(28.0 + width, 51.0 + width, speed: widening), slab(5.0, 28.0)])
}

pub fn one_storm(kind: Kind, hour: Int) -> Weather { Weather { storms: [Storm { kind, hour }] } }
