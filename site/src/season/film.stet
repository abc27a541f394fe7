// The season's time-lapse, which has a frame for its start and for the end of each hour.
import ../ice/calendar { hours_per_day }
import ../ice/point { Point }
import ../ladders/bridge { Bridge }
import ../ladders/icefall { Icefall }
import ../porters/caravan { Caravan }
import ../porters/trail
import ../porters/walker { Walker }

// `way` is empty if there was no way up.
pub data Frame {
  tick: Int,
  bridges: List<Bridge>,
  stored: Int,
  walkers: List<Walker>,
  loads: Int,
  way: List<Point>,
}

pub fn Frame.new(icefall: Icefall, caravan: Caravan) -> Frame {
  Frame {
    tick: icefall.tick,
    bridges: icefall.bridges.values(),
    stored: icefall.stored,
    walkers: caravan.walkers,
    loads: caravan.loads,
    way: trail.trace_way(icefall, :light) else [],
  }
}

pub fn loads_by_day(film: [Frame]) -> List<Int> {
  List.filled_by(
    (film.size - 1) / hours_per_day,
    day => film[(day + 1) * hours_per_day].loads - film[day * hours_per_day].loads,
  )
}

pub fn hours_open(film: [Frame]) -> Int { film[1..].count(frame => not frame.way.is_empty()) }
