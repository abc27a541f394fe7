// The most loads that this browser's player has delivered on each glacier.
import json { Json }
import storage

data Records { best_by_seed: Map<Int, Int> = Map() }
Records is Json

live saved = storage.slot("records", Records {})

pub fn best_on(seed: Int) -> Int? { @saved.value.best_by_seed.get(seed) }

pub fn add(seed: Int, loads: Int) {
  @saved.change(it => it.best_by_seed[seed] = max(loads, it.best_by_seed.get(seed) else loads))
}
