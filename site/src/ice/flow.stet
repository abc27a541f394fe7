// Works out how every block of a glacier moves through a whole season.
import math { tau }
import random { Rng }
import ./calendar { season_hours }
import ./fracture { Fragment, between, fracture }
import ./glacier { Block, Glacier }
import ./outline { Outline }
import ./point { Point, Pose }
import ./valley

// In this many hours before the season, the ice fills the valley.
const hours_to_fill = 520

// Meters an hour, under the shelf.
const feed_speed = 0.1

// Blocks that come closer than this push each other apart.
const narrowest_crevasse = 1.0

// `pace` scales a block's speed, and `spin` is in radians an hour. Its speed also swells and fades,
// once in every `surge_hours`.
type Slider { outline: Outline, pose: Pose, pace: F64, spin: F64, surge_hours: F64 }

pub fn generate(seed: Int) -> Glacier {
  var rng = random.new(seed)
  fragments = fracture(edit rng)
  var sliders = fragments.map(fragment => Slider(fragment, edit rng))
  var blocks = fragments.map(fragment => Block { outline: fragment.outline, track: [] })
  for hour in -hours_to_fill..=season_hours {
    for edit slider in sliders { slider.slide(hour) }
    jostle(edit sliders)
    if hour < 0 { continue }
    for index, slider in sliders { blocks[index].track.push(slider.pose) }
  }

  Glacier(blocks)
}

fn Slider.new(fragment: Fragment, edit rng: Rng) -> Slider {
  Slider {
    outline: fragment.outline,
    pose: Pose { center: fragment.center },
    pace: between(edit rng, 0.9, 1.1),
    spin: between(edit rng, -0.003, 0.003),
    surge_hours: between(edit rng, 70.0, 140.0),
  }
}

fn Slider.slide(edit self, hour: Int) {
  descent = (@pose.center.y - valley.shelf_edge) / (valley.moraine_edge - valley.shelf_edge)

  // Under the shelf, the sheet moves as one.
  if descent < 0.0 {
    @pose.center.y += feed_speed
    return
  }

  // The ice speeds up and fans out as it falls, which is what widens the crevasses.
  surge = 1.0 + 0.12 * (tau * F64(hour + hours_to_fill) / @surge_hours).sin()
  speed = feed_speed * (1.05 + 0.3 * min(descent, 1.0)) * @pace * surge
  @pose.center += Point((@pose.center.x - valley.middle) * 0.003, 1.0) * speed
  @pose.angle += @spin
}

fn Slider.is_in_icefall(self) -> Bool {
  valley.shelf_edge - 8.0 < @pose.center.y < valley.moraine_edge + 8.0
}

fn jostle(edit sliders: List<Slider>) {
  for second in 0..sliders.size {
    if not sliders[second].is_in_icefall() { continue }
    for first in 0..second {
      push = push_between(sliders[first], sliders[second]) else continue
      sliders[first].pose.center -= push
      sliders[second].pose.center += push
    }
  }
}

// How far the second block has to give way, if the first gives way as much.
fn push_between(first: Slider, second: Slider) -> Point? {
  if first.pose.center.distance_to(second.pose.center) > 13.0 { return none }
  clearance = first.outline.placed(first.pose).clearance(second.outline.placed(second.pose))
  if clearance.width >= narrowest_crevasse { return none }
  clearance.away * (narrowest_crevasse - clearance.width) / 2.0
}
