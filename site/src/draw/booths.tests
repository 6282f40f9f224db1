import ../floor/edits { Edit, edited }
import ../helpers { make }
import ../lessons { Lesson }

test "only the booth that's overloaded is striped, whichever it is" {
  design = Lesson.big_jobs_first.design()
  booth = each(0..5)
  slowed = edited(
    design,
    each(Edit.set_work(design.plan.visits(booth)[0], 40), Edit.set_cleaning(booth, 30)),
  )
  expect housings(World(slowed)).map(housing => housing.is_overloaded)
    == List.filled_by(5, other => other == booth)
}

test "only the booth that's starved has a violet lamp" {
  expect housings(World.of(:seven_coats)).map(housing => housing.is_starved) == [false, false, true]
}

test "each slot sprays the color that its pencils leave in" {
  expect slots(World(Lesson.there_and_back.design())).map(slot => (slot.kind, slot.color))
    == [(:paint, yellow(1)), (:dryer, yellow(1)), (:dryer, yellow(1)), (:paint, yellow(2))]
}

test "a booth stops spraying at the second that its cleaning begins" {
  var world = World.of(:there_and_back)
  make(edit world, [:set_cleaning(0, 10)])
  for _ in 0..3610 { world.advance(1.0) }
  expect slots(world)[3].activity > 0.5
  world.advance(1.0)
  expect slots(world)[0].activity == 0 and slots(world)[3].activity == 0
}
