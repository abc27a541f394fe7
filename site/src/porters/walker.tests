import ../ice/glacier { Glacier }
import ../ice/ice_fixtures { slab }
import ../ladders/ladder_fixtures { creep_to }

test "a stranded porter rides their block down, and steps off at the moraine" {
  var icefall = Icefall(Glacier([slab(40.0, 48.0, speed: 1.0)]))
  spot = Spot { ground: :block(0), point: Point(30.0, 44.0) }
  var walker = Walker(Porter { id: 0, pack: :light }, spot, icefall)
  creep_to(edit icefall, 7)
  walker.choose_way([], icefall)
  expect walker.ground == :moraine and walker.position(icefall) == Point(30.0, 51.0)
}
