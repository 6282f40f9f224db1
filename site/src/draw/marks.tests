import shading { vec2 }
import ../floor/design { sample }

// The sample's paint booth stands at (24, 8), and is dragged from there to a cell.
fn outlines_at(x: F32, y: F32, selected: Machine? = none) -> List<(Vec2, Rgb)> {
  world = World(sample())
  var hand = Hand()
  hand.press(world, vec2(24, 8))
  _ = hand.move(world.design, vec2(x, y))
  Marks(world, hand, selected).outlines.map(outline => (outline.center, outline.color))
}

test "a dragged booth's outline is white up to the last cell that has room for it" {
  (x, y) = each((48.0, 8.0), (12.0, 8.0), (24.0, 2.0), (24.0, 11.0), (31.0, 22.0))
  expect outlines_at(F32(x), F32(y)) == [(vec2(F32(x), F32(y)), white)]
}

test "one cell on, it's red, whether a wall or another machine is in the way" {
  (x, y) = each((49.0, 8.0), (11.0, 8.0), (24.0, 1.0), (24.0, 12.0), (30.0, 22.0))
  expect outlines_at(F32(x), F32(y)) == [(vec2(F32(x), F32(y)), srgb(0xff4b40))]
}

test "the selected booth keeps its white outline while its ghost is red" {
  expect outlines_at(24, 22, selected: :booth(0)) == [(vec2(24, 8), white), (vec2(24, 22), refused)]
}

test "any machine's outline is red just when letting go would be refused" (x: u8, y: u8) {
  world = World(sample())
  machine = each(world.design.machines())
  var hand = Hand()
  hand.press(world, world.design.place_of(machine).cell.center())
  _ = hand.move(world.design, vec2(F32(x % 60) - 4.3, F32(y % 40) - 3.7))
  is_red = Marks(world, hand, none).outlines.any(outline => outline.color == refused)
  asked = hand.pending(world.design) else {
    expect not is_red
    return
  }

  if is_red {
    expect edited(world.design, asked) fails edits.Refusal.no_room
  } else {
    expect edited(world.design, asked).has_room()
  }
}

test "a pulled belt is chalked from one of its stops to the other, by way of the hand" {
  world = World(sample())
  var hand = Hand()
  hand.press(world, vec2(10, 7))
  _ = hand.move(world.design, vec2(12, 20))
  lines = Marks(world, hand, none).dashes.filter(it => it.strength == 1).map(it => it.piece)
  ends = lines.map(line => (Cell.nearest(line.start), Cell.nearest(line.pose_at(line.length).at)))
  hand_cell = Cell { x: 12, y: 20 }
  expect ends == [(Cell { x: 5, y: 7 }, hand_cell), (hand_cell, Cell { x: 24, y: 7 })]
}

test "the pen's line is from the machine that it was pressed on, or else from the route's end" {
  world = World(sample())
  (pressed, from) = each(
    (Cell { x: 5, y: 7 }, Cell { x: 5, y: 7 }),
    (Cell { x: 25, y: 22 }, Cell { x: 24, y: 22 }),
    (Cell { x: 12, y: 28 }, Cell { x: 24, y: 9 }),
  )
  var hand = Hand(:draw_belts)
  hand.press(world, pressed.center())
  _ = hand.move(world.design, vec2(12, 20))
  expect Marks(world, hand, none).dashes.map(it => it.piece.start) == [from.center()]
}

test "a new route is chalked where its belts will run, and the pen's line is from its last visit" {
  world = World(sample())
  var hand = Hand(:draw_belts)
  hand.press(world, vec2(5, 7))
  for point in [vec2(24, 22), vec2(40, 22), vec2(24, 22), vec2(12, 28)] {
    _ = hand.move(world.design, point)
  }

  drawn = World(edited(world.design, :draw_route([1, 1])))
  marks = Marks(world, hand, none)
  (pieces, belts) =
    (marks.dashes.map(it => it.piece), drawn.tracks[0].pieces + drawn.tracks[1].pieces)
  expect pieces[..belts.size] == belts
  expect pieces[belts.size..].map(it => it.start) == [vec2(24, 21)]
  expect marks.outlines.map(it => it.center) == [vec2(24, 21.5)]
}
