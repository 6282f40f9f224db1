import ./lessons { Lesson }

expect clock_at(0) == "Day 1, 00:00"
expect clock_at(26 * 3600 + 59 * 60) == "Day 2, 02:50"

test "booths are numbered only where there are several of a kind" {
  plan = Lesson.too_much_work.design().plan
  expect List.filled_by(4, booth => booth_name(plan, booth))
    == ["Paint booth 1", "Dryer", "Sander", "Paint booth 2"]
}

expect Report(World.of(:seven_coats)).mood == :sloshing
expect Report(World.of(:too_much_work)).mood == :overloaded
expect Report(World.of(:empty_floor)).mood == :unrouted

test "a factory is called calm only some hours after its heaps have gone" {
  var world = World.of(:there_and_back), design = copy world.design
  design.plan.booths[1].preference = :nearest_finished
  world.redesign(design)

  // The heaps first dip because they've been let out onto the belts, and then they gather again.
  while world.factory.waiting() > 140 { world.advance(600.0) }
  expect Report(world).mood == :sloshing
  world.advance(20.0 * 3600.0)
  expect Report(world).mood == :calm
}

test "a full floor is choked" {
  var world = World.of(:there_and_back)
  for _ in 0..20 { world.tip_barrow() }
  world.advance(6000.0)
  expect Report(world).mood == :choked
}
