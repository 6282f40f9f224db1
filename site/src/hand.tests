import shading { vec2 }
import ./floor/design { sample }

test "a machine is dropped as far from where it stood as it was dragged" {
  var world = World(sample()), hand = Hand()
  expect hand.press(world, vec2(25, 9)).is_empty()
  expect hand.pending(world.design) is none
  expect hand.move(world.design, vec2(35.2, 10.9)).is_empty()
  expect hand.pending(world.design) == some(:move(:booth(0), Cell { x: 34, y: 10 }))
}

test "a belt is diverted only if it's dropped on a booth" {
  var world = World(sample()), hand = Hand()
  _ = hand.press(world, vec2(10, 7.2))
  _ = hand.move(world.design, vec2(24, 15))
  expect hand.pending(world.design) is none
  _ = hand.move(world.design, vec2(24, 22))
  expect hand.pending(world.design) == some(:divert(0, 1))
}

test "a stroke from the hopper draws a new route, with a step for each booth that it goes into" {
  var world = World(sample()), hand = Hand(:draw_belts)
  expect hand.press(world, vec2(5, 7)) == [:clear_route]
  expect hand.move(world.design, vec2(30, 7)) == [:add_step(0)]
  expect hand.move(world.design, vec2(24, 8)) == [:add_step(0)]
  expect hand.move(world.design, vec2(24, 9)) == []
  expect hand.move(world.design, vec2(24, 30)) == [:add_step(1)]
  hand.let_go()
  expect hand.tool == :draw_belts and hand.move(world.design, vec2(24, 8)) == []
}

test "a stroke from a booth adds to the route, and ends at the crate" {
  var world = World(sample()), hand = Hand(:draw_belts)
  expect hand.press(world, vec2(24, 22)) == [:add_step(1)]
  expect hand.move(world.design, vec2(24, 15)) == []
  hand.let_go()
  expect hand.tool == :arrange
}
