test "the crate holds the pencils that have been shipped, a gross at a time" {
  var world = World.of(:fair_shares)
  world.advance(3600.0)
  expect world.factory.shipped == 430
  expect Bin(world.design.crate, true).packed(world).size == 142
}
