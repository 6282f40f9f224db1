import shading { Rgb, srgb }
import ../floor/edits { Edit }
import ../floor/grid
import ../helpers { make }
import ../lessons { Lesson }

test "every pencil on the floor is drawn, and only once" {
  var world = World.of(:seven_coats)
  for _ in 0..20 {
    world.advance(777.7)
    expect riding(world).size + waiting(world).size == world.factory.on_floor()
  }
}

test "the heap of a last step that's removed is still drawn until it's shipped" {
  var world = World.of(:there_and_back)
  make(edit world, [:remove_step(3)])
  crate = world.design.crate.cell.center()
  expect waiting(world).count(stick => (stick.pose.at - crate).length() < 16) == 674
}

test "every pencil is drawn once, whichever step has just been removed or added" {
  set_time_limit(2m)
  var world = World.of(each(Lesson.there_and_back, Lesson.fair_shares))
  step = each(0..world.design.plan.steps.size)
  make(edit world, [each<Edit>(:remove_step(step), :divert(step + 1, 0))])
  expect riding(world).size + waiting(world).size == world.factory.on_floor()
}

test "each riding pencil is on its own belt" {
  world = World.of(:seven_coats)
  belts = List.filled_by(22, step => List.filled(world.factory.lanes[step].riding.size, step))
  on_belt = belts.flat_map(steps => steps)
  for index, stick in riding(world) {
    expect world.tracks[on_belt[index]].covers(stick.pose.at + stick.pose.heading * 0.001)
      or world.design.machine_at(grid.Cell.nearest(stick.pose.at)) is not none
  }
}

test "a pencil rides a cell in thirty seconds, and leaves the paint booth in its first yellow" {
  var design = Lesson.there_and_back.design()
  design.plan.pour_rate = 0
  var world = World(design)
  world.tip_barrow()

  // The first pencil leaves the hopper at x = 5, and the booth is 16 cells on.
  world.advance(301.0)
  expect (riding(world).map(stick => stick.pose.at.x).max() else 0).round() == 15
  expect riding(world).all(stick => stick.finish.color == srgb(0xd39a70))
  world.advance(302.0)
  painted = riding(world).filter(stick => stick.pose.at.x > 21.5)
  expect (painted.map(stick => stick.pose.at.x).max() else 0).round() == 25
  expect painted.all(stick => stick.finish.color == srgb(0xfaf2c4))
}

// The first lesson sands, paints and dries in turn, so a pencil has this many coats before a step.
fn coats_before(step: Size) -> Size { (step + 1) / 3 }

test "every heap lies at its own slot, in its own yellow" {
  var world = World.of(:seven_coats), steps_seen = Set<Size>()
  for _ in 0..12 {
    world.advance(3600.0)
    for step in 0..21 {
      var sticks = List<Stick>()
      add_heap(edit sticks, world, step)
      bottom = sticks.first() else continue
      steps_seen.add(step)
      expect (bottom.pose.at - world.design.slot_of(step).cell.center()).length() < 2.21
      expect sticks.all(stick => stick.finish.color == ink.yellow(coats_before(step)))
    }
  }

  expect steps_seen.has(18) and steps_seen.has(20)
}

test "a riding pencil has its own yellow, and an eraser only once it's finished" {
  var world = World.of(:seven_coats), finished = 0
  for _ in 0..12 {
    world.advance(3600.0)
    var expected = List<(Rgb, Bool)>()
    for step, lane in world.factory.lanes {
      expected += List.filled(lane.riding.size, (ink.yellow(coats_before(step)), step == 21))
    }

    expect riding(world).map(stick => (stick.finish.color, stick.finish.has_eraser)) == expected
    finished += world.factory.lanes[21].riding.size
  }

  expect finished > 0
}
