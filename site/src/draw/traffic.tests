import ../floor/grid

test "every pencil on the floor is drawn, and only once" {
  var world = World.of(:seven_coats)
  for _ in 0..20 {
    world.advance(777.7)
    expect riding(world).size + waiting(world).size == world.factory.on_floor()
  }
}

test "each riding pencil is on its own belt" {
  world = World.of(:seven_coats)
  belts = List.filled_by(22, step => List.filled(world.factory.lanes[step].riding.size, step))
  on_belt = belts.flat_map(steps => steps)
  for index, stick in riding(world) {
    expect world.tracks[on_belt[index]].covers(stick.pose.at + stick.pose.heading * 0.001)
      or world.design.machine_at(grid.Cell.nearest(stick.pose.at)) is not none
  }
}
