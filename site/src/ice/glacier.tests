import ./ice_fixtures { slab }

test "a block is exposed while any of it shows between the shelf and the moraine" {
  glacier = Glacier([slab(0.0, 7.99), slab(0.0, 8.01), slab(49.99, 58.0), slab(50.01, 58.0)])
  expect glacier.exposed(0) == [1, 2]
}
