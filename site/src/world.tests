import ./floor/edits { Edit, edited }
import ./floor/grid { Cell }
import ./rules/plan { Kind }

fn World.edit_design(edit self, change: Edit) {
  @redesign(edited(@design, change) catch _ { return })
}

test "moving a booth lays new belts, and sweeps no pencils" {
  var world = World.of(:there_and_back)
  (on_floor, travel) = (world.factory.on_floor(), world.factory.travel[0])
  world.edit_design(:move(:booth(0), Cell { x: 25, y: 10 }))
  expect world.factory.travel[0] == travel + 120
  expect world.factory.on_floor() == on_floor and world.factory.swept == 0
}

// Each number is cut down to one of the design's own booths or steps.
type Whim =
  | wait(u8)
  | move(u8, u8, u8)
  | turn(u8)
  | add(Kind)
  | remove(u8)
  | divert(u8, u8)
  | skip(u8)

fn World.indulge(edit self, whim: Whim) {
  (machines, booths, steps) = (@design.machines(), @design.places.size, @design.plan.steps.size)
  match whim {
    :wait(seconds) => @advance(F64(seconds) * 5.5)
    :move(k, x, y) =>
      @edit_design(:move(machines[k % machines.size], Cell { x: x % 52, y: y % 32 }))
    :turn(k) => @edit_design(:turn(machines[k % machines.size]))
    :add(kind) => @edit_design(:add_booth(kind))
    :remove(k) if booths > 0 => @edit_design(:remove_booth(k % booths))
    :divert(belt, k) if booths > 0 => @edit_design(:divert(belt % (steps + 1), k % booths))
    :skip(k) if steps > 0 => @edit_design(:remove_step(k % steps))
    else => {}
  }
}

test "a world keeps its parts in step, however it's rebuilt" (whims: [Whim; 6]) {
  set_time_limit(2m)
  var world = World(Lesson.there_and_back.design())
  world.tip_barrow()
  for whim in whims {
    world.indulge(whim)
    world.advance(40.0)
    expect world.factory.plan == world.design.plan
    expect world.tracks.map(track => track.pieces[0].start) + [world.design.crate.cell.center()]
      == world.design.stops().map(stop => stop.cell.center())
  }
}

test "the stain is wet under the booth that's starved, and dry under the other" {
  world = World.of(:there_and_back)
  expect world.starved_booths() == [1]
  wet = world.stains.all.filter(stain => stain.is_wet).map(stain => stain.under)
  expect wet == [world.design.footprint(:booth(1)).body()] and world.stains.all.size == 2
}
