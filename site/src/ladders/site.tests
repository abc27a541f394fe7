import ../ice/ice_fixtures { one_crevasse, slab }

fn rigs_across(width: F64) -> List<Rig?> {
  glacier = one_crevasse(width)
  survey(glacier, 0).map(site => site.shortest_rig(glacier, 0))
}

expect rigs_across(3.4) == [some(Rig.single)]
expect rigs_across(3.6) == [some(Rig.lashed)]
expect rigs_across(6.4) == [some(Rig.lashed)]
expect rigs_across(6.6).is_empty()

test "a site goes straight across, from lip to lip" {
  gap = Gap { first: 0, second: 1 }
  expect survey(one_crevasse(2.0), 0)
    == [Site { gap, near: Point(30.0, 30.0), far: Point(30.0, 28.0) }]
}

test "no site passes over a third block" {
  glacier = Glacier([slab(30.0, 36.0), slab(27.0, 29.0), slab(20.0, 26.0)])
  expect survey(glacier, 0).map(site => (site.gap.first, site.gap.second)) == [(0, 1), (1, 2)]
}

test "there are no sites under the shelf or the moraine" {
  expect survey(Glacier([slab(8.4, 16.0), slab(2.0, 7.4)]), 0).is_empty()
  expect survey(Glacier([slab(50.6, 56.0), slab(42.0, 49.6)]), 0).is_empty()
}

test "a crevasse that shows has a site, even if the block beyond it is under a bank" {
  expect survey(Glacier([slab(9.4, 53.0), slab(0.0, 7.6)]), 0).size == 1
  expect survey(Glacier([slab(50.5, 58.0), slab(5.0, 48.5)]), 0).size == 1
}
