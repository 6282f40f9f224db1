import shading { srgb }
import ../floor/grid
import ../lessons { Lesson }

test "every pencil on the floor is drawn, and only once" {
  var world = World.of(:seven_coats)
  for _ in 0..20 {
    world.advance(777.7)
    expect riding(world).size + waiting(world).size == world.factory.on_floor()
  }
}

test "each riding pencil is on its own belt" {
  world = World.of(:seven_coats)
  belts = List.filled_by(22, step => List.filled(world.factory.lanes[step].riding.size, step))
  on_belt = belts.flat_map(steps => steps)
  for index, stick in riding(world) {
    expect world.tracks[on_belt[index]].covers(stick.pose.at + stick.pose.heading * 0.001)
      or world.design.machine_at(grid.Cell.nearest(stick.pose.at)) is not none
  }
}

test "a pencil rides a cell in thirty seconds, and leaves the paint booth in its first yellow" {
  var design = Lesson.there_and_back.design()
  design.plan.pour_rate = 0
  var world = World(design)
  world.tip_barrow()

  // The first pencil leaves the hopper at x = 5, and the booth is 16 cells on.
  world.advance(301.0)
  expect (riding(world).map(stick => stick.pose.at.x).max() else 0).round() == 15
  expect riding(world).all(stick => stick.finish.color == srgb(0xd39a70))
  world.advance(302.0)
  painted = riding(world).filter(stick => stick.pose.at.x > 21.5)
  expect (painted.map(stick => stick.pose.at.x).max() else 0).round() == 25
  expect painted.all(stick => stick.finish.color == srgb(0xfaf2c4))
}
