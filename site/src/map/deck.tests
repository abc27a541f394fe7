import ../ice/ice_fixtures { one_crevasse }
import ../ladders/bridge { Porter }
import ../ladders/icefall { Icefall }
import ../ladders/site { Gap }

// How far the middle of a lashed pair is drawn to sag, in millimeters, with a porter halfway over.
fn drawn_sag(width: F64, pack: sag.Pack) -> F64 {
  gap = Gap { first: 0, second: 1 }
  var icefall = Icefall(one_crevasse(width))
  icefall.lay(gap, :lashed)
  expect icefall.board(gap, Porter { id: 0, pack }, Point(30.0, 40.0))
  deck = Deck(icefall.bridges[gap], icefall.glacier, 32)
  expect deck.point_at(0.0) == deck.ends.foot and deck.point_at(1.0) == deck.ends.head
  ((deck.point_at(0.5).y - deck.ends.middle().y) / sag_on_map.y * 1000.0).round()
}

expect drawn_sag(2.0, :heavy) == 60.0
expect drawn_sag(4.0, :heavy) == 240.0
expect drawn_sag(4.0, :light) == 140.0

test "a porter who starts at the head walks toward the foot" {
  crossing = Crossing {
    porter: Porter { id: 0, pack: :light },
    is_from_foot: true,
    starts: 10,
    ends: 50,
  }

  expect share_crossed(crossing, 20) == 0.25
  expect share_crossed(Crossing { ..crossing, is_from_foot: false }, 20) == 0.75
}
