// The ice that a season opens on.
import ../ice/flow
import ../ice/glacier { Glacier }
import ../ladders/icefall { Icefall, ladder_count }
import ./scout

// About one seed in 13,000 gives ice on which no line can be laid, and another stands in for it.
pub fn glacier(seed: Int) -> Glacier {
  claim can_be_opened(result)

  for attempt in 0..10 {
    ice = flow.generate(seed +% attempt * 1_000_000)
    if can_be_opened(ice) { return ice }
  }

  panic("one of ten glaciers can be opened")
}

// At the start, the scout has a line to suggest, with gaps to bridge and enough ladders for them.
pub fn can_be_opened(ice: Glacier) -> Bool {
  icefall = Icefall(ice)
  line = scout.suggest(icefall, scout.open_sites(icefall)).hops()
  0 < line.sum(hop => hop.ladders) <= ladder_count
}
