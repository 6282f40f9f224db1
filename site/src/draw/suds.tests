import ../floor/edits { edited }
import ../lessons { Lesson }

test "suds cover just the booth that's being cleaned, for just that long" {
  booth = each(0..4)
  var world = World(edited(Lesson.too_much_work.design(), :set_cleaning(booth, 1)))
  body = world.design.footprint(:booth(booth)).body()
  while not world.factory.is_being_cleaned(booth) {
    expect bubbles(world, 0).is_empty()
    world.advance(1.0)
  }

  world.advance(59.0)
  suds = bubbles(world, F32(each(0.0, 0.4, 7000.0)))
  expect suds.all(bubble => body.gap_to(Cell.nearest(bubble.at)) <= 1)
  expect suds.count(bubble => bubble.opacity > 0.5) > 2 * body.cells().size
  world.advance(1.0)
  expect bubbles(world, 0).is_empty()
}
