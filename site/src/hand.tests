import shading { vec2 }
import ./floor/design { sample }
import ./lessons { Lesson }

test "a machine is dropped as far from where it stood as it was dragged" {
  var world = World(sample()), hand = Hand()
  hand.press(world, vec2(25, 9))
  expect hand.pending(world.design) is none
  expect hand.move(world.design, vec2(35.2, 10.9)) == Outcome {}
  expect hand.pending(world.design) == some(:move(:booth(0), Cell { x: 34, y: 10 }))
}

test "a belt is diverted only if it's dropped on a booth" {
  var world = World(sample()), hand = Hand()
  hand.press(world, vec2(10, 7.2))
  _ = hand.move(world.design, vec2(24, 15))
  expect hand.pending(world.design) is none
  _ = hand.move(world.design, vec2(24, 22))
  expect hand.pending(world.design) == some(:divert(0, 1))
}

test "every interruption ends a stroke from the hopper, and only some end any other grip" {
  (world, interruption) = (World(sample()), each(Interruption.all))
  is_mild = interruption is :second_finger_elsewhere | :other_edit | :nothing_to_undo_or_redo
    | :help_or_notebook
  (tool, at, is_kept) = each(
    (Tool.draw_belts, vec2(5, 7), false),
    (Tool.draw_belts, vec2(24, 22), is_mild),
    (Tool.arrange, vec2(5, 7), is_mild),
    (Tool.arrange, vec2(10, 7), is_mild),
    (Tool.arrange, vec2(12, 28), is_mild),
  )
  var hand = Hand(tool)
  hand.press(world, at)
  hand.interrupt(interruption)
  expect (hand.grip is not none) == is_kept
}

// Until then it may still turn out to be a pinch, and the old route is still the best that there
// is.
test "a press asks for nothing until it has gone on to a booth, or is lifted" (
  lesson: Lesson,
  tool: Tool,
  pressed: u8,
  moves: [(i8, i8); 4],
) {
  set_time_limit(2m)
  world = World(lesson.design())
  machines = world.design.machines()
  machine = machines[pressed % machines.size]
  var hand = Hand(tool), at = world.design.place_of(machine).cell.center()
  hand.press(world, at)

  // No other machine is within these moves' reach.
  for (across, down) in moves {
    at += vec2(F32(across), F32(down)) / 220
    expect hand.move(world.design, at) == Outcome {}
  }
}
