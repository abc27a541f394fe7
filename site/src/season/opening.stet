// The ice that a season opens on.
import ../ice/flow
import ../ice/glacier { Glacier }
import ../ladders/icefall { Icefall, ladder_count }
import ./order { Order }
import ./scout

pub fn glacier(seed: Int) -> Glacier {
  claim can_be_opened(result)

  flow.generate(seed)
}

// At the start, the scout has a line to suggest, and there are enough ladders for it.
pub fn can_be_opened(ice: Glacier) -> Bool {
  icefall = Icefall(ice)
  line = scout.suggest(icefall, scout.open_sites(icefall))
    .map(gap => Order { gap, job: :lay }.preview(icefall) else panic("an open site has a seat"))
  0 < line.sum(bridge => bridge.ladders()) <= ladder_count
}
