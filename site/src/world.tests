import extra/undo
import ./floor/edits { Edit, edited }
import ./floor/grid { Cell, place }
import ./helpers { at, design_after, ledger_of, make, run_to }
import ./rules/plan { Booth, Cleaning, Kind, Plan, Step, Work }
import ./rules/preference { Preference }

// ## What several sections use

// The booths stand in a row, close together. `route` has each step's booth and its seconds.
fn workshop(kinds: [Kind], route: [(Size, Work)]) -> Design {
  Design {
    plan: Plan {
      booths: kinds.map(kind => Booth { kind }),
      steps: route.map(((booth, work)) => Step { booth, work }),
      pour_rate: 0,
    },
    places: List.filled_by(kinds.size, k => place(11 + 8 * k, 8)),
    hopper: place(3, 16),
    crate: place(27, 16, :west),
  }
}

// Each number is cut down to one of the design's own booths or steps.
type Whim =
  | wait(u8)
  | move(u8, u8, u8)
  | turn(u8)
  | add(Kind)
  | remove(u8)
  | divert(u8, u8)
  | skip(u8)
  | prefer(u8, Preference)
  | retime(u8, Work)
  | clean(u8, Cleaning)

fn Whim.edit_to(self, design: Design) -> Edit? {
  (machines, booths, steps) = (design.machines(), design.places.size, design.plan.steps.size)
  match self {
    :move(k, x, y) => :move(machines[k % machines.size], Cell { x: x % 52, y: y % 32 })
    :turn(k) => :turn(machines[k % machines.size])
    :add(kind) => :add_booth(kind)
    :remove(k) if booths > 0 => :remove_booth(k % booths)
    :divert(belt, k) if booths > 0 => :divert(belt % (steps + 1), k % booths)
    :skip(k) if steps > 0 => :remove_step(k % steps)
    :prefer(k, preference) if booths > 0 => :prefer(k % booths, preference)
    :retime(k, work) if steps > 0 => :set_work(k % steps, work)
    :clean(k, minutes) if booths > 0 => :set_cleaning(k % booths, minutes)
    else => none
  }
}

// A whim may ask for what can't be built, which is then refused, as it is on the page.
fn World.make_if_allowed(edit self, change: Edit) {
  make(edit self, [change]) catch _ {}
}

fn cleaned_painter() -> World {
  var world = World.of(:there_and_back)
  make(edit world, [:set_cleaning(0, 10)])
  world
}

// ## Edits and belts

test "moving a booth lays new belts, and sweeps no pencils" {
  var world = World.of(:there_and_back)
  (on_floor, travel) = (world.factory.on_floor(), world.factory.travel[0])
  make(edit world, [:move(:booth(0), Cell { x: 25, y: 10 })])
  expect world.factory.travel[0] == travel + 120
  expect world.factory.on_floor() == on_floor and world.factory.swept == 0
}

test "a heap that has had all of a shortened route is shipped in the next second" {
  var world = World.of(:there_and_back)
  make(edit world, [:remove_step(3)])
  expect world.factory.lanes[3].waiting.size == 674 and world.factory.shipped == 83
  world.advance(1.0)
  expect world.factory.shipped == 83 + 674
}

fn World.indulge(edit self, whim: Whim) {
  if whim is :wait(seconds) { @advance(F64(seconds) * 5.5) }
  if whim.edit_to(@design) is some(change) { @make_if_allowed(change) }
}

test "a world keeps its parts in step, however it's rebuilt" (whims: [Whim; 6]) {
  set_time_limit(2m)
  var world = World(Lesson.there_and_back.design())
  world.tip_barrow()
  for whim in whims {
    world.indulge(whim)
    world.advance(40.0)
    expect world.factory.plan == world.design.plan
    expect world.tracks.map(track => track.pieces[0].start) + [world.design.crate.cell.center()]
      == world.design.stops().map(stop => stop.cell.center())
  }
}

test "a spare booth that's set down on a belt moves it, and one that's taken away lets it back" {
  var world = World(Lesson.there_and_back.design())
  straight = copy world.tracks
  make(edit world, [:add_booth(:sander)])
  make(edit world, [:move(:booth(2), Cell { x: 13, y: 10 })])
  expect not world.tracks[0].covers(Cell { x: 13, y: 10 }.center())
  expect world.factory.travel[0] > straight[0].travel_seconds()
  make(edit world, [:remove_booth(2)])
  expect world.tracks == straight
}

test "a dryer that no belt visits leaves the ledger as it would have been" {
  var fair = World.of(:fair_shares), seven = World.of(:seven_coats)
  make(edit fair, [:add_booth(:dryer)])
  run_to(edit fair, at(9, 0))
  expect ledger_of(fair) == [184, 586, 430, 0, 1200]
  make(edit seven, [:add_booth(:dryer)])
  run_to(edit seven, at(18, 0))
  expect ledger_of(seven) == [174, 1350, 576, 0, 2100]
}

test "so does one that's added and then undone" {
  var world = World.of(:big_jobs_first)
  make(edit world, [:add_booth(:dryer)])
  world.redesign(Lesson.big_jobs_first.design())
  run_to(edit world, at(14, 0))
  expect ledger_of(world) == [375, 824, 501, 0, 1700]
}

test "a dryer in a far corner moves no belt, and changes nothing for any pencil" {
  var world = World.of(:there_and_back), untouched = copy world
  make(edit world, [:add_booth(:dryer)])
  expect world.factory.travel == untouched.factory.travel
  run_to(edit world, at(8, 0))
  run_to(edit untouched, at(8, 0))
  expect world.factory.lanes == untouched.factory.lanes
}

// ## The work in hand

// The pencils that a booth has taken for this step, and is still working on.
fn World.in_hand(self, step: Size) -> List<Size> {
  @factory.lanes[step + 1].riding.filter(it => it.since > @factory.now).map(it => it.serial)
}

test "a free booth stays free, and a busy one keeps its time, when an earlier booth is removed" {
  design = workshop([:sander, :paint, :dryer], [(1, 1), (2, 40)])
  var world = World(design)
  (to_painter, to_dryer) = (world.factory.travel[0], world.factory.travel[1])

  // The dryer takes pencil 0 three seconds before the change, and pencil 1 waits for it. Pencil 2
  // reaches the paint booth two seconds after the change.
  world.factory.tip(2)
  world.advance(F64(to_dryer + 6))
  world.factory.tip(1)
  world.advance(F64(to_painter - 1))
  expect world.factory.jobs[2].ends_at == world.factory.now + 37 and world.factory.is_free(1)

  make(edit world, [:remove_booth(0)])
  if each(false, true) { world.redesign(design) }
  expect world.factory.travel[..2] == [to_painter, to_dryer]
  world.advance(2.0)
  expect world.in_hand(0) == [2]
  world.advance(34.0)
  expect world.in_hand(1) == [0]
  world.advance(1.0)
  expect world.in_hand(1) == [1]
}

test "a booth whose pencil is swept up takes another in the next second" {
  var world = World.of(:there_and_back)
  make(edit world, [:remove_step(3)])
  expect world.factory.swept == 35 and world.factory.lanes[0].waiting.size == 71
  world.advance(1.0)
  expect world.factory.lanes[0].waiting.size == 70
}

// A design, with a name for each booth that it keeps however the booths are numbered.
data Version { design: Design, names: List<Int> }

// A pencil that the booth with this name was seen to take.
data Holding { name: Int, serial: Size, done_at: Int }

// Someone who watches the pencils to learn what each booth has in hand, and never asks the factory.
data Onlooker {
  world: World,
  version: Version,
  versions: undo.History<Version> = undo.History<Version>.new(),
  holdings: List<Holding> = [],
  next_name: Int = 100,
}

type Deed = whim(Whim) | add(Kind) | remove(u8) | undo | redo

fn Onlooker.see(edit self, deed: Deed) {
  match deed {
    :whim(whim) => @see_edit(whim)
    :add(kind) => @see_edit(:add(kind))
    :remove(k) => @see_edit(:remove(k))
    :undo => @versions.undo(edit @version)
    :redo => @versions.redo(edit @version)
  }

  @world.redesign(@version.design)
  on_belts = @world.factory.lanes.flat_map(lane => lane.riding.map(it => it.serial))
  names = copy @version.names
  @holdings.retain(it => names.has(it.name) and on_belts.has(it.serial))
}

fn Onlooker.see_edit(edit self, whim: Whim) {
  change = whim.edit_to(@version.design) else return
  design = edited(@version.design, change) catch _ { return }
  @versions.record(@version)
  @version.design = design
  if change is :remove_booth(booth) { _ = @version.names.remove(booth) }
  if change is :add_booth(_) {
    @version.names.push(@next_name)
    @next_name += 1
  }
}

fn Onlooker.watch_a_second(edit self) {
  plan = copy @version.design.plan
  begun = List.filled_by(plan.steps.size, step => @world.in_hand(step))
  @world.advance(1.0)
  (now, lanes) = (@world.factory.now, @world.factory.lanes)
  @holdings.retain(it => it.done_at > now)
  for step, visit in plan.steps {
    for serial in @world.in_hand(step).filter(it => not begun[step].has(it)) {
      @holdings.push(Holding {
        name: @version.names[visit.booth],
        serial,
        done_at: now + visit.work,
      })
    }
  }

  for booth, name in @version.names {
    in_hand = @holdings.count(it => it.name == name)
    is_awaited = plan.visits(booth).any(step => not lanes[step].waiting.is_empty())
    expect in_hand == 1 or (in_hand == 0 and not is_awaited)
  }

  for holding in @holdings {
    expect lanes.any(lane => {
      lane.riding.any(it => it.serial == holding.serial and it.since == holding.done_at)
    })
  }
}

// Each step is slower than the last, so pencils wait at every booth. The first booth has no belt,
// and only their places tell the paint booths apart.
fn crowded_workshop() -> World {
  var world = World(workshop([:paint, :paint, :paint, :dryer], [(1, 17), (2, 29), (3, 40)]))
  world.factory.tip(120)
  world.advance(1900.0)
  world
}

test "a booth has one pencil in hand, or none to take, whatever is changed" (
  deeds: [(Deed, u8); 6],
) {
  set_time_limit(2m)
  world = crowded_workshop()
  var onlooker = Onlooker { world, version: Version { design: world.design, names: [0, 1, 2, 3] } }
  for step, visit in world.design.plan.steps {
    pencil = world.factory.lanes[step + 1].riding.last() else panic("every booth is at work")
    onlooker.holdings.push(Holding {
      name: visit.booth,
      serial: pencil.serial,
      done_at: pencil.since,
    })
  }

  for (deed, pause) in deeds {
    onlooker.see(deed)
    for _ in 0..pause % 16 { onlooker.watch_a_second() }
  }

  for _ in 0..45 { onlooker.watch_a_second() }
}

// ## Cleaning

// Runs on through a booth's next cleaning, and returns when that began and when it ended.
fn World.next_cleaning(edit self, booth: Size) -> (Int, Int) {
  while not @factory.is_being_cleaned(booth) { @advance(1.0) }
  began = @factory.now
  while @factory.is_being_cleaned(booth) { @advance(1.0) }
  (began, @factory.now)
}

fn World.has_just_taken(self, booth: Size) -> Bool {
  job = @factory.jobs[booth]
  job.ends_at == @factory.now + @design.plan.steps[job.step].work
}

test "a new setting changes nothing until the next hour" {
  var world = cleaned_painter(), untouched = World.of(:there_and_back)
  expect ledger_of(world) == [72, 745, 83, 0, 900] and not world.factory.is_being_cleaned(0)
  run_to(edit world, at(6, 59))
  run_to(edit untouched, at(6, 59))
  expect ledger_of(world) == [48, 706, 244, 0, 998]
    and world.factory.lanes == untouched.factory.lanes
}

test "a booth is cleaned once its pencil is done, while its belts run on" {
  var world = cleaned_painter(), untouched = World.of(:there_and_back)
  run_to(edit world, at(7, 0))
  expect world.factory.jobs[0].ends_at == at(7, 0, second: 11)
  var onward = copy world
  expect onward.next_cleaning(0) == (at(7, 0, second: 11), at(7, 10, second: 11))
  expect onward.has_just_taken(0)

  run_to(edit world, at(7, 10))
  run_to(edit untouched, at(7, 10))
  expect world.factory.is_being_cleaned(0) and not world.factory.is_being_cleaned(1)
  expect ledger_of(world) == [21, 721, 274, 0, 1016]
    and ledger_of(untouched) == [48, 694, 274, 0, 1016]
}

// The setting is changed halfway through a cleaning, which still ends when it would have.
fn reset_to(minutes: Cleaning) -> World {
  var world = cleaned_painter()
  run_to(edit world, at(7, 5))
  make(edit world, [:set_cleaning(0, minutes)])
  expect world.next_cleaning(0) == (at(7, 5), at(7, 10, second: 11)) and world.has_just_taken(0)
  world
}

test "a booth that's set to 0 finishes its cleaning, and has no more" {
  var world = reset_to(0)
  while world.factory.now < at(9, 0) {
    world.advance(1.0)
    expect not world.factory.is_being_cleaned(0)
  }
}

test "a longer cleaning only counts from the next hour" {
  var world = reset_to(15)
  expect world.next_cleaning(0) == (at(8, 0, second: 3), at(8, 15, second: 3))
  run_to(edit world, at(12, 0))
  expect ledger_of(world) == [123, 562, 815, 0, 1500]
}

test "a lesson's head start is run with its design's cleaning" {
  design = design_after(Lesson.there_and_back.design(), [
    :prefer(1, :nearest_finished), :set_cleaning(0, 10),
  ])
  var world = World.opening(:there_and_back, design)
  expect ledger_of(world) == [101, 190, 609, 0, 900] and world.factory.jobs[0].ends_at == at(6, 0)
  expect world.next_cleaning(0) == (at(6, 0), at(6, 10))
}

test "a booth that no belt visits is cleaned too, and that changes nothing for any pencil" {
  var world = World.of(:too_much_work), untouched = copy world
  make(edit world, [:set_cleaning(3, 30)])
  expect world.next_cleaning(3) == (at(5, 0), at(5, 30))
  run_to(edit world, at(6, 0))
  run_to(edit untouched, at(6, 0))
  expect ledger_of(world) == [125, 379, 396, 0, 900]
    and world.factory.lanes == untouched.factory.lanes
}

test "a cleaning stays with its booth, and ends on time, whatever else is changed" (
  whims: [Whim; 4],
) {
  set_time_limit(2m)
  var world = World(workshop([:sander, :paint, :dryer], [(1, 17), (2, 29)])), booth = 2
  make(edit world, [:set_cleaning(booth, 30)])
  run_to(edit world, at(1, 0))
  world.tip_barrow()
  for whim in whims {
    if whim.edit_to(world.design) is some(:remove_booth(removed)) {
      if removed == booth { continue }
      if removed < booth { booth -= 1 }
    }

    world.make_if_allowed(whim.edit_to(world.design) else continue)
    world.advance(400.0)
    for other in 0..world.design.places.size {
      expect world.factory.is_being_cleaned(other) == (other == booth)
    }
  }

  expect world.next_cleaning(booth).1 == at(1, 30)
}

test "a booth that's brought back is new, so it's next cleaned on the hour" {
  var world = World(workshop([:sander, :paint], []))
  make(edit world, [:set_cleaning(0, 30)])
  design = copy world.design
  run_to(edit world, at(1, 5))
  make(edit world, [:remove_booth(0)])
  world.redesign(design)
  expect world.next_cleaning(0) == (at(2, 0), at(2, 30))
}

// ## Starving and stains

fn World.is_stained_under(self, booth: Size) -> Bool {
  @stains.all.any(stain => stain.under == @design.footprint(:booth(booth)).body())
}

test "the stain is wet under the booth that's starved, and dry under the other" {
  world = World.of(:there_and_back)
  expect world.starved_booths() == [1]
  wet = world.stains.all.filter(stain => stain.is_wet).map(stain => stain.under)
  expect wet == [world.design.footprint(:booth(1)).body()] and world.stains.all.size == 2
}

test "a stain stays where it was when its booth is moved" {
  var world = World.of(:there_and_back)
  stained = world.stains.all.map(stain => stain.under)
  make(edit world, [:move(:booth(1), Cell { x: 35, y: 22 })])
  world.advance(1.0)
  expect world.stains.all.map(stain => stain.under)
    == stained + [world.design.footprint(:booth(1)).body()]
}

test "a stain has the seconds that its booth has starved for, however long the frames are" {
  var world = World.of(:there_and_back)
  world.mop()
  frame = each(0.5, 6.0, 60.0)
  for _ in 0..(120.0 / frame).to_int_clamped(0, 999) { world.advance(frame) }
  expect world.stains.all.map(stain => stain.seconds) == [120]
}

test "a booth that starves for less than a frame still leaves a stain" {
  world = World.of(:too_much_work)
  sander = world.design.footprint(:booth(2)).body()
  expect world.stains.all.filter(stain => stain.under == sander).map(stain => stain.seconds) == [38]
}

test "each stain has just the seconds that its booth starved for, whatever the frames" (
  lesson: Lesson,
  frames: [u8; 24],
) {
  set_time_limit(2m)
  var world = World(lesson.design()), watched = copy world
  var starved_for = List.filled(world.design.places.size, 0)
  for frame in frames { world.advance(F64(frame) * 1.5) }
  for _ in 0..world.factory.now {
    watched.advance(1.0)
    for booth in watched.starved_booths() { starved_for[booth] += 1 }
  }

  for booth, seconds in starved_for {
    body = world.design.footprint(:booth(booth)).body()
    expect (world.stains.all.first_where(it => it.under == body)?.seconds else 0) == F32(seconds)
  }
}

test "a booth that's being cleaned stains no floor" {
  var world = cleaned_painter()
  run_to(edit world, at(7, 0, second: 11))
  world.mop()
  run_to(edit world, at(7, 15))
  expect not world.is_stained_under(0)
}

test "a booth that's starved is still starved when another is added or removed" {
  var world = World.of(:there_and_back)
  make(edit world, [:add_booth(:sander)])
  expect world.starved_booths() == [1]
  make(edit world, [:remove_booth(0)])
  expect world.starved_booths() == [0]
}

test "a spare booth that's handed a heap is never starved, and stains no floor" {
  var world = World.of(:too_much_work)
  make(edit world, [:divert(1, 3)])
  while world.factory.now < at(5, 0) {
    expect not world.starved_booths().has(3)
    world.advance(1.0)
  }

  expect not world.starved_booths().has(3) and not world.is_stained_under(3)
  expect ledger_of(world) == [342, 166, 292, 0, 800]
}

test "a booth isn't starved by the hours before its first visit was drawn" {
  var world = World.of(:empty_floor)
  run_to(edit world, at(3, 0))
  make(edit world, [:add_step(0)])
  expect world.starved_booths() == []
  run_to(edit world, at(3, 3, second: 59))
  expect not world.is_stained_under(0)
}

test "a barrow on a floor that has run empty starves no booth until four minutes are up" {
  set_time_limit(2m)
  var world = World.of(:there_and_back)
  make(edit world, [:pour(0)])
  run_to(edit world, at(24, 0))
  world.tip_barrow()
  for (second, booths) in [(1, 0), (180, 0), (239, 0), (240, 2), (300, 2)] {
    run_to(edit world, at(24, 0, second: second))
    expect world.starved_booths().size == booths
  }
}

test "a booth is still starved if its visits are taken away and given back, with no time between" {
  var world = World.of(:there_and_back)
  make(edit world, [:add_booth(:dryer)])
  design = copy world.design
  for step in [1, 2] { make(edit world, [:divert(step, 2)]) }
  expect world.starved_booths() == []
  is_paused = each(true, false)
  if not is_paused { world.advance(1.0) }
  world.redesign(design)
  expect world.starved_booths().has(1) == is_paused
}

// The seconds on end that a booth has been needed for, and been idle for too.
data Streak { needed: Int = 0, idle: Int = 0 }

fn World.has_pencil_for(self, booth: Size) -> Bool {
  @design.plan.visits(booth).any(step => @factory.lanes[..=step].any(lane => lane.count() > 0))
}

// A few pencils at a time come and go, so that booths are needed and then not, over and over.
test "a booth is starved only by four minutes of being needed, whatever is changed" (
  turns: [(Whim, u8, u8); 6],
) {
  set_time_limit(2m)
  var world = World(workshop([:sander, :paint, :dryer], [(0, 17), (1, 29)]))
  var streaks = List.filled(3, Streak {})
  for (whim, pencils, pause) in turns {
    before = copy world.design
    world.make_if_allowed(whim.edit_to(before) else :pour(0))
    streaks =
      world.design.booths_in(before).map(was => if was is some(k) { streaks[k] } else { Streak {} })
    world.factory.tip(pencils % 3)
    for _ in 0..Int(pause) * 8 {
      expect world.starved_booths().all(booth => streaks[booth].needed >= 240)
      world.mop()
      world.advance(1.0)
      for booth in 0..streaks.size {
        is_needed = world.has_pencil_for(booth)
        is_idle = world.factory.is_free(booth) and not world.factory.is_being_cleaned(booth)
        edit streak = streaks[booth]
        streak.needed = if is_needed { streak.needed + 1 } else { 0 }
        streak.idle = if is_needed and is_idle { streak.idle + 1 } else { 0 }
        if streak.needed < 240 { expect not world.is_stained_under(booth) }
        if streak.idle >= 240 { expect world.starved_booths().has(booth) }
      }
    }
  }
}
