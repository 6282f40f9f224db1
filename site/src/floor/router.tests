import ../lessons { Lesson }
import ../rules/plan { Booth, Plan, Step }
import ./design { sample }
import ./grid { place }

fn is_joined(belt: [Cell], from: Place, to: Place) -> Bool {
  for k in 1..belt.size {
    if belt[k - 1].distance_to(belt[k]) != 1 { return false }
    if k > 1 and belt[k - 2] == belt[k] { return false }
  }

  belt[..2] == [from.cell, from.cell.toward(from.heading)]
    and belt[belt.size - 2..] == [to.cell.toward(to.heading, -1), to.cell]
}

test "a belt between two slots in a row is straight" {
  expect route(sample())[0] == List.filled_by(20, k => Cell { x: 5 + k, y: 7 })
}

test "the belts of a spiral wrap around each other, and never share a cell" {
  cells = route(sample()).flat_map(belt => belt[1..])
  expect Set.of(cells).size == cells.size
}

test "a belt goes round a machine that's in its way" {
  blocked = sample(dryer: place(14, 7, :north))
  body = blocked.footprint(:booth(1)).body()
  expect not route(blocked)[0].any(cell => body.has(cell))
}

test "a belt runs under a machine if a wall of them leaves it no other way" {
  walled = Design {
    plan: Plan {
      booths: List.filled(9, Booth { kind: :dryer }),
      steps: List.filled(3, Step { booth: 0, work: 1 }),
      pour_rate: 0,
    },
    places: [place(25, 2)] + List.filled_by(8, k => place(25, 6 + 3 * k)),
    hopper: place(5, 1),
    crate: place(25, 30),
  }

  (belt, stops) = (route(walled)[1], walled.stops())
  expect walled.has_room() and is_joined(belt, stops[1], stops[2])
  expect belt[2..belt.size - 2].any(cell => walled.machine_at(cell) is not none)
}

test "every belt joins its two stops, wherever a booth stands" (x: u8, y: u8, heading: Heading) {
  moved = sample(dryer: place(Int(x) % columns, Int(y) % rows, heading))
  if not moved.has_room() { return }
  stops = moved.stops()
  for k, belt in route(moved) { expect is_joined(belt, stops[k], stops[k + 1]) }
}

// The design with one more booth, which no belt visits.
fn with_spare(design: Design, at: Place) -> Design {
  plan = Plan { ..design.plan, booths: design.plan.booths + [Booth { kind: :dryer }] }
  Design { ..design, plan, places: design.places + [at] }
}

test "a belt goes round a spare booth too" {
  blocked = with_spare(sample(), place(14, 7, :north))
  body = blocked.footprint(:booth(2)).body()
  expect route(sample())[0].any(cell => body.has(cell))
  expect not route(blocked).any(belt => belt.any(cell => body.has(cell)))
}

// Each spare goes in the first place with room for it, reading on from a cell of the floor.
test "a spare booth moves the belts only if it stands on one" (
  lesson: Lesson,
  spares: [(u16, Heading); 3],
) {
  set_time_limit(2m)
  var design = lesson.design(), belts = route(design)
  for (from, heading) in spares {
    places = List.filled_by(columns * rows, k => {
      index = (Int(from) + k) % (columns * rows)
      place(index % columns, index / columns, heading)
    })

    design =
      with_spare(design, places.first_where(at => with_spare(design, at).has_room()) else return)
    body = design.footprint(:booth(design.places.size - 1)).body()
    before = replace(edit belts, route(design))
    expect belts == before or before.any(belt => belt.any(cell => body.has(cell)))
  }
}
