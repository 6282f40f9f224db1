// Whole strokes, as the hand draws them.
import math { tau }
import shading { Vec2, direction, vec2 }
import ./floor/design { sample }
import ./hand { Hand, Outcome }
import ./helpers { design_after, make, route_of }
import ./lessons { Lesson }
import ./world { World }

// Presses the pen at the first point, moves it to each of the others, and lifts it. Each edit is
// made as soon as it's asked for, as it is on the page.
fn World.stroke(edit self, points: [Vec2]) {
  var hand = Hand(:draw_belts)
  hand.press(self, points[0])
  for point in points[1..] { make(edit self, hand.move(@design, point).edits) }
  make(edit self, hand.let_go())
}

// ## What a stroke asks for

test "a stroke from the hopper draws a new route, with a step for each booth that it goes into" {
  var world = World(sample()), hand = Hand(:draw_belts)
  hand.press(world, vec2(5, 7))
  for point in [vec2(30, 7), vec2(24, 8), vec2(24, 9), vec2(24, 30)] {
    expect hand.move(world.design, point) == Outcome {}
  }

  expect hand.let_go() == [:draw_route([0, 0, 1])]
  expect hand.tool == :draw_belts and hand.move(world.design, vec2(24, 8)) == Outcome {}
}

test "a stroke from a booth adds to the route, and ends at the crate" {
  var world = World(sample()), hand = Hand(:draw_belts)
  hand.press(world, vec2(24, 22))
  expect hand.move(world.design, vec2(24, 15)) == Outcome {}
  expect hand.let_go() == [:add_step(1)]
  expect hand.tool == :arrange
}

test "a tap of the pen on the hopper clears the route" {
  var world = World(sample()), hand = Hand(:draw_belts)
  hand.press(world, vec2(5, 7))
  expect hand.let_go() == [:draw_route([])]
}

test "a visit past a limit is refused as it's drawn, and the rest of the stroke stands" {
  var world = World(sample()), hand = Hand(:draw_belts)
  hand.press(world, vec2(5, 7))
  refusals = List.filled_by(
    8,
    k => hand.move(world.design, vec2(if k % 2 == 0 { 32 } else { 16 }, 7)).refusals,
  )
  expect refusals.flat_map(it => it) == [:too_many_coats] and refusals[7] == [:too_many_coats]
  expect hand.move(world.design, vec2(24, 22)) == Outcome {}
  expect hand.let_go() == [:draw_route([0, 0, 0, 0, 0, 0, 0, 1])]
}

test "one stroke can draw the longest route, and no step more" {
  set_time_limit(2m)
  design = design_after(Lesson.empty_floor.design(), [:add_booth(:dryer), :add_booth(:sander)])
  var world = World(design), hand = Hand(:draw_belts)
  make(edit world, [
    :move(:booth(3), Cell { x: 46, y: 6 }),
    :move(:booth(4), Cell { x: 46, y: 26 }),
  ])
  hand.press(world, vec2(4, 8))
  laps = List.filled_by(29, k => Size([0, 3, 1, 4, 2][k % 5]))
  refusals = laps.flat_map(booth => {
    hand.move(world.design, world.design.places[booth].cell.center()).refusals
  })

  expect refusals == [:too_many_steps] and hand.let_go() == [:draw_route(laps[..28])]
}

// The pen goes from machine to machine, and through any that are in its way.
test "a stroke from the hopper sweeps up just the pencils that don't suit the route that it drew" (
  lesson: Lesson,
  stops: [u8?; 6],
) {
  set_time_limit(2m)
  before = World.of(lesson)
  machines = before.design.machines()
  way = [Machine.hopper] + stops.filter_map(stop => machines[(try stop) % machines.size])
  var world = copy before
  world.stroke(way.map(machine => before.design.place_of(machine).cell.center()))

  recipe = world.design.plan.recipe()
  pencils = before.factory.lanes.flat_map(lane => lane.riding + lane.waiting)
  suited =
    pencils.filter(it => it.history.size <= recipe.size and it.history == recipe[..it.history.size])
  expect world.factory.lanes.flat_map(lane => lane.riding + lane.waiting) == suited
  expect world.factory.swept == pencils.size - suited.size
}

// ## Passing through booths

// The empty floor's paint booth covers 19 to 21 across, and 7 to 9 down.
test "a quick stroke through a booth is one visit, though the booth then grows under the pen" {
  var world = World(Lesson.empty_floor.design())
  make(edit world, [:add_step(0)])
  world.stroke([vec2(20, 5), vec2(20, 10), vec2(20, 10.3), vec2(20, 14)])
  expect route_of(world.design) == [0, 0]
}

test "a stroke that wavers along a booth's edge is one visit" {
  var world = World(Lesson.empty_floor.design())
  world.stroke([vec2(17, 6.4), vec2(19, 6.6), vec2(20, 6.4), vec2(21, 6.6), vec2(24, 6.4)])
  expect route_of(world.design) == [0]
}

test "a new route's first booth is one visit, though it will be narrower than it stands" {
  var world = World(Lesson.seven_coats.design())
  world.stroke([vec2(3, 5), vec2(15, 2), vec2(15, 4), vec2(15, 6), vec2(15, 8), vec2(15, 14)])
  expect route_of(world.design) == [0]
}

test "the pen finds a booth where the new route widens it, and goes through that as one visit" {
  var world = World(Lesson.empty_floor.design())
  world.stroke([
    vec2(4, 8), vec2(25, 8), vec2(15, 8), vec2(15, 10), vec2(20, 10), vec2(20, 11.4), vec2(20, 10),
  ])
  expect route_of(world.design) == [0, 0, 0]
}

// A straight stroke can only pass a booth once. The pointer's events come at uneven distances, and
// each is up to a third of a cell off the line.
test "one pass through a booth is one visit, at any angle and speed" (
  visits: u8,
  angle: u8,
  aim: (u8, u8),
  events: [(u8, u8); 12],
) {
  set_time_limit(2m)
  var world = World(Lesson.empty_floor.design())
  make(edit world, [
    :move(:booth(0), Cell { x: 20, y: 11 }),
    :move(:booth(2), Cell { x: 44, y: 28 }),
  ])
  make(edit world, List.filled(visits % 6, Edit.add_step(0)))
  cells = world.design.footprint(:booth(0)).body().cells()
  target = cells[aim.0 % cells.size].center() + (F32(aim.1) / 255 - 0.5) * 0.9
  heading = direction(F32(angle) / 256 * tau)

  // Half of the events lead up to a point that's in the booth, and half lead away from it.
  var points: List<Vec2> = [target], along: [F32; 2] = [0, 0]
  for k, (gap, waver) in events {
    along[k % 2] = min(along[k % 2] + F32(gap) / 64, 9)
    point = target + heading.perpendicular() * (F32(waver) / 255 - 0.5) * 0.66
    if k % 2 == 0 {
      points.insert(0, point - heading * along[0])
    } else {
      points.push(point + heading * along[1])
    }
  }

  world.stroke(points)
  expect route_of(world.design).size == visits % 6 + 1
}
