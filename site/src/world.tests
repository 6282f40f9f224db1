import ./floor/edits { Edit, edited }
import ./floor/grid { Cell, place }
import ./report { Report }
import ./rules/plan { Booth, Kind, Plan, Step }

fn World.edit_design(edit self, change: Edit) {
  @redesign(edited(@design, change) catch _ { return })
}

test "moving a booth lays new belts, and sweeps no pencils" {
  var world = World.of(:there_and_back)
  (on_floor, travel) = (world.factory.on_floor(), world.factory.travel[0])
  world.edit_design(:move(:booth(0), Cell { x: 25, y: 10 }))
  expect world.factory.travel[0] == travel + 120
  expect world.factory.on_floor() == on_floor and world.factory.swept == 0
}

// Each number is cut down to one of the design's own booths or steps.
type Whim =
  | wait(u8)
  | move(u8, u8, u8)
  | turn(u8)
  | add(Kind)
  | remove(u8)
  | divert(u8, u8)
  | skip(u8)

fn World.indulge(edit self, whim: Whim) {
  (machines, booths, steps) = (@design.machines(), @design.places.size, @design.plan.steps.size)
  match whim {
    :wait(seconds) => @advance(F64(seconds) * 5.5)
    :move(k, x, y) =>
      @edit_design(:move(machines[k % machines.size], Cell { x: x % 52, y: y % 32 }))
    :turn(k) => @edit_design(:turn(machines[k % machines.size]))
    :add(kind) => @edit_design(:add_booth(kind))
    :remove(k) if booths > 0 => @edit_design(:remove_booth(k % booths))
    :divert(belt, k) if booths > 0 => @edit_design(:divert(belt % (steps + 1), k % booths))
    :skip(k) if steps > 0 => @edit_design(:remove_step(k % steps))
    else => {}
  }
}

test "a world keeps its parts in step, however it's rebuilt" (whims: [Whim; 6]) {
  set_time_limit(2m)
  var world = World(Lesson.there_and_back.design())
  world.tip_barrow()
  for whim in whims {
    world.indulge(whim)
    world.advance(40.0)
    expect world.factory.plan == world.design.plan
    expect world.tracks.map(track => track.pieces[0].start) + [world.design.crate.cell.center()]
      == world.design.stops().map(stop => stop.cell.center())
  }
}

test "the stain is wet under the booth that's starved, and dry under the other" {
  world = World.of(:there_and_back)
  expect world.starved_booths() == [1]
  wet = world.stains.all.filter(stain => stain.is_wet).map(stain => stain.under)
  expect wet == [world.design.footprint(:booth(1)).body()] and world.stains.all.size == 2
}

// ## The work in hand

fn World.run_until(edit self, hour: Int) { @advance(F64(hour * 3600 - @factory.now)) }

fn World.ledger(self) -> List<Int> {
  figures = Report(self)
  [figures.riding, figures.waiting, figures.shipped, figures.swept, figures.poured]
}

test "a dryer that no belt visits leaves the ledger as it would have been" {
  var fair = World.of(:fair_shares), seven = World.of(:seven_coats)
  fair.edit_design(:add_booth(:dryer))
  fair.run_until(hour: 9)
  expect fair.ledger() == [184, 586, 430, 0, 1200]
  seven.edit_design(:add_booth(:dryer))
  seven.run_until(hour: 18)
  expect seven.ledger() == [174, 1350, 576, 0, 2100]
}

test "so does one that's added and then undone" {
  var world = World.of(:big_jobs_first)
  world.edit_design(:add_booth(:dryer))
  world.redesign(Lesson.big_jobs_first.design())
  world.run_until(hour: 14)
  expect world.ledger() == [375, 824, 501, 0, 1700]
}

// The booths stand in a row, close together. `route` has each step's booth and its seconds.
fn workshop(kinds: [Kind], route: [(Size, plan.Work)]) -> Design {
  Design {
    plan: Plan {
      booths: kinds.map(kind => Booth { kind }),
      steps: route.map(((booth, work)) => Step { booth, work }),
      pour_rate: 0,
    },
    places: List.filled_by(kinds.size, k => place(11 + 8 * k, 8)),
    hopper: place(3, 16),
    crate: place(27, 16, :west),
  }
}

// The pencils that a booth has taken for this step, and is still working on.
fn World.in_hand(self, step: Size) -> List<Size> {
  @factory.lanes[step + 1].riding.filter(it => it.since > @factory.now).map(it => it.serial)
}

test "a free booth stays free, and a busy one keeps its time, when an earlier booth is removed" {
  design = workshop([:sander, :paint, :dryer], [(1, 1), (2, 40)])
  var world = World(design)
  (to_painter, to_dryer) = (world.factory.travel[0], world.factory.travel[1])

  // The dryer takes pencil 0 three seconds before the change, and pencil 1 waits for it. Pencil 2
  // reaches the paint booth two seconds after the change.
  world.factory.tip(2)
  world.advance(F64(to_dryer + 6))
  world.factory.tip(1)
  world.advance(F64(to_painter - 1))
  expect world.factory.jobs[2].ends_at == world.factory.now + 37 and world.factory.is_free(1)

  world.edit_design(:remove_booth(0))
  if each(false, true) { world.redesign(design) }
  expect world.factory.travel[..2] == [to_painter, to_dryer]
  world.advance(2.0)
  expect world.in_hand(0) == [2]
  world.advance(34.0)
  expect world.in_hand(1) == [0]
  world.advance(1.0)
  expect world.in_hand(1) == [1]
}

test "a booth whose pencil is swept up takes another in the next second" {
  var world = World.of(:there_and_back)
  world.edit_design(:remove_step(3))
  expect world.factory.swept == 35 and world.factory.lanes[0].waiting.size == 71
  world.advance(1.0)
  expect world.factory.lanes[0].waiting.size == 70
}

test "a booth that's starved is still starved when another is added" {
  var world = World.of(:there_and_back)
  world.edit_design(:add_booth(:sander))
  expect world.starved_booths() == [1]
}
