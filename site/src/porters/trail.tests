import ../ice/ice_fixtures { one_crevasse, slab }

const gap = Gap { first: 0, second: 1 }

test "there's no way up until the crevasse has a ladder" {
  var icefall = Icefall(one_crevasse(2.0))
  expect trace_way(icefall, :light) is none
  icefall.lay(gap, :single)
  way = trace_way(icefall, :light) else panic("there's a way")
  expect way.map(point => point.y) == [63.0, 50.0, 50.0, 31.0, 27.0, 8.0, 8.0, 4.2]
}

test "heavy porters go the long way round a span that only bears lighter ones" {
  // The crevasse in the middle is 5 meters wide, and the one to the side is 2.
  side = Gap { first: 2, second: 3 }
  var icefall = Icefall(Glacier([
    slab(33.0, 53.0),
    slab(5.0, 28.0),
    slab(5.0, 28.0, x: 50.0),
    slab(30.0, 53.0, x: 50.0),
  ]))
  icefall.lay(gap, :lashed)
  icefall.lay(side, :single)
  expect ladders_taken(icefall, :medium) == [gap]
  expect ladders_taken(icefall, :heavy) == [side]
}

fn ladders_taken(icefall: Icefall, pack: Pack) -> List<Gap> {
  way = way_up(open_links(icefall, pack), trailhead) else panic("there's a way")
  way.filter_map(link => link.ladder)
}

test "a ladder can land on the shelf, as soon as the crevasse below that shows" {
  var icefall = Icefall(Glacier([slab(9.4, 53.0), slab(0.0, 7.6)]))
  icefall.lay(gap, :single)
  expect trace_way(icefall, :light)?.map(point => point.y.round_to(1))
    == [63.0, 50.0, 50.0, 10.5, 6.5, 4.2]
}

test "a ladder can start from the moraine, for as long as the crevasse above that shows" {
  var icefall = Icefall(Glacier([slab(50.5, 58.0), slab(5.0, 48.5)]))
  icefall.lay(gap, :single)
  expect trace_way(icefall, :light)?.map(point => point.y) == [63.0, 51.5, 47.5, 8.0, 8.0, 4.2]
}
