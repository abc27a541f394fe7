// The most loads that this browser's player has delivered on each glacier, in each weather.
import json { Json }
import storage
import ./ice/weather { Climate }

data Records { best_by_seed: Map<Int, Int> = Map() }
Records is Json

// The scores from before there was any weather are in the first, and count as fair.
live fair = storage.slot("records", Records {})
live wild = storage.slot("wild_records", Records {})

pub fn best_on(seed: Int, climate: Climate) -> Int? {
  match climate {
    :fair => @fair.value.best_by_seed.get(seed)
    :wild => @wild.value.best_by_seed.get(seed)
  }
}

pub fn add(seed: Int, climate: Climate, loads: Int) {
  match climate {
    :fair => @fair.change(it => it.add(seed, loads))
    :wild => @wild.change(it => it.add(seed, loads))
  }
}

fn Records.add(edit self, seed: Int, loads: Int) {
  @best_by_seed[seed] = max(loads, @best_by_seed.get(seed) else loads)
}
