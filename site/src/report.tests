import ./floor/edits { edited }
import ./helpers { at, design_after, ledger_of, make, run_to }
import ./lessons { Lesson }

expect clock_at(0) == "Day 1, 00:00"
expect clock_at(26 * 3600 + 59 * 60) == "Day 2, 02:50"

expect Report(World.of(:seven_coats)).verdict == :sloshing
expect Report(World.of(:too_much_work)).verdict == :overloaded
expect Report(World.of(:empty_floor)).verdict == :unrouted

test "a factory is called calm only some hours after its heaps have gone" {
  var world = World.of(:there_and_back)
  make(edit world, [:prefer(1, :nearest_finished)])

  // The heaps first dip because they've been let out onto the belts, and then they gather again.
  while world.factory.waiting() > 140 { world.advance(600.0) }
  expect Report(world).verdict == :sloshing
  world.advance(20.0 * 3600.0)
  expect Report(world).verdict == :calm
}

test "a full floor is choked" {
  var world = World.of(:there_and_back)
  for _ in 0..20 { world.tip_barrow() }
  world.advance(6000.0)
  expect Report(world).verdict == :choked
}

fn strip_of(world: World) -> Text {
  report = Report(world)
  "{report.verdict.title}: {report.detail()}"
}

const spare_time = ", though every booth has time to spare."
const no_time = ", and a booth has no time to spare."

fn sloshing(most: Str, ending: Str = spare_time) -> Text {
  "Sloshing: Up to {most} pencils have waited at once in the last four hours{ending}"
}

expect strip_of(World.of(:seven_coats)) == sloshing("1,208")

test "the most that have waited falls as a cured factory drains" {
  var world = World.of(:there_and_back)
  make(edit world, [:prefer(1, :nearest_finished)])
  for (time, expected) in [
    (at(7, 0), sloshing("767")),
    (at(16, 0), sloshing("425")),
    (at(21, 0), sloshing("173")),
    (at(21, 20), sloshing("155")),
    (at(21, 30), calm(149)),
    (at(22, 0), calm(120)),
  ] {
    run_to(edit world, time)
    expect strip_of(world) == expected
  }
}

test "a floor that has just emptied is only said to have had heaps" {
  var world = World.of(:there_and_back)
  make(edit world, [:pour(0)])
  run_to(edit world, at(12, 0))
  expect strip_of(world) == sloshing("454") and world.factory.on_floor() == 0
}

fn calm(most: Int) -> Text {
  match most {
    0 => "Calm: No pencil has waited in the last four hours."
    1 => "Calm: No more than 1 pencil has waited at once in the last four hours."
    else => "Calm: No more than {most} pencils have waited at once in the last four hours."
  }
}

test "a calm floor's sentence shows what cleaning costs" {
  set_time_limit(2m)
  (minutes, most, ledger) =
    each((10, 100, [103, 12, 4985, 0, 5100]), (0, 2, [94, 1, 5005, 0, 5100]))
  var world = World.of(:there_and_back)
  make(edit world, [
    :prefer(1, :nearest_finished),
    :set_cleaning(0, minutes),
    :set_cleaning(1, minutes),
  ])
  run_to(edit world, at(48, 0))
  expect strip_of(world) == calm(most) and ledger_of(world) == ledger
}

test "a floor that has long been empty has had no pencil wait, until a barrow comes" {
  set_time_limit(2m)
  var world = World.of(:there_and_back)
  make(edit world, [:pour(0)])
  run_to(edit world, at(24, 0))
  expect strip_of(world) == calm(0) and ledger_of(world) == [0, 0, 900, 0, 900]
  world.tip_barrow()
  while world.factory.waiting() == 0 { world.advance(1.0) }
  expect strip_of(world) == calm(1)
}

test "a floor that chokes with a booth at exactly 100% isn't said to have time to spare" {
  set_time_limit(2m)
  var world = World.of(:there_and_back)
  make(edit world, [:set_work(3, 34)])
  run_to(edit world, at(8 * 24 + 14, 0))
  expect strip_of(world) == "Choked: The floor is full, and a booth has no time to spare."
  expect Report(world).clock == "Day 9, 14:00"
}

// The paint booth has 40 minutes of work an hour.
test "a booth that's cleaned too long for its work is overloaded, and truly can't keep up" {
  set_time_limit(2m)
  (minutes, ending) = each((19, spare_time), (20, no_time), (21, "than it has time for."))
  design = design_after(Lesson.there_and_back.design(), [
    :prefer(1, :nearest_finished),
    :set_cleaning(0, minutes),
  ])
  var world = World.opening(:there_and_back, design)
  expect strip_of(world).ends_with(ending)

  world.advance(10.0 * 3600.0)
  before = world.factory.on_floor()
  world.advance(40.0 * 3600.0)
  expect (world.factory.on_floor() > before + 50) == (Report(world).verdict == :overloaded)
}

// Each booth in turn has two visits, whose seconds just fill an hour or just don't, at every pour
// that allows it. The other booth's visits take a second.
test "the strip says that every booth has time to spare just when each does" {
  set_time_limit(2m)
  (barrows, verdict) = each((3, Verdict.sloshing), (20, Verdict.choked))
  var world = World.of(:there_and_back)
  for _ in 0..barrows { world.tip_barrow() }
  world.advance(6000.0)
  for booth in 0..2 {
    for pour_rate in 45..=160 {
      for seconds in [3600 / pour_rate, 3600 / pour_rate - 1] {
        var design = copy world.design
        design.plan.pour_rate = pour_rate
        for edit step in design.plan.steps { step.work = 1 }
        for k, step in design.plan.visits(booth) {
          design.plan.steps[step].work = (seconds + k) / 2
        }

        world.redesign(design)
        ending = if seconds * pour_rate < 3600 { spare_time } else { no_time }
        expect Report(world).verdict == verdict and strip_of(world).ends_with(ending)
      }
    }
  }
}

// The pour is set, a barrow may be tipped in, the later steps' pencils may be swept up, and then
// some time goes by.
data Spell { pour_rate: plan.PourRate, has_barrow: Bool, has_sweep: Bool, seconds: u16 }

fn World.start_spell(edit self, spell: Spell) {
  var design = copy @design
  design.plan.pour_rate = spell.pour_rate
  if spell.has_sweep { @redesign(edited(design, :remove_step(1))) }
  @redesign(design)
  if spell.has_barrow { @tip_barrow() }
}

// `waited` has how many were waiting at the end of each second so far.
fn expect_true_strip(world: World, waited: [Int]) {
  report = Report(world)
  most = max(report.waiting, waited[max(waited.size - 4 * 3600, 0)..].max() else 0)
  expect report.peak == most
  if report.verdict == :sloshing {
    // Each booth takes 24 seconds of a pencil, so 150 an hour ask for all of its time.
    ending = if world.design.plan.pour_rate == 150 { no_time } else { spare_time }
    expect strip_of(world) == sloshing(most.with_commas(), ending: ending)
  }

  if report.verdict == :calm { expect strip_of(world) == calm(most) }
  if report.verdict is :sloshing | :calm { expect (report.verdict == :calm) == (most < 150) }
}

test "the strip's figure and its calm are true of every second of the last four hours" (
  spells: [Spell; 3],
) {
  set_time_limit(2m)
  var world = World(Lesson.there_and_back.design()), waited = List<Int>()
  for spell in spells {
    world.start_spell(spell)
    expect_true_strip(world, waited)
    for _ in 0..=spell.seconds % 20_000 / 100 {
      for _ in 0..100 {
        world.advance(1.0)
        waited.push(world.factory.waiting())
      }

      expect_true_strip(world, waited)
    }
  }
}

test "a heap that's swept up at its height counts for just four hours, to the second" {
  set_time_limit(2m)
  var world = World(Lesson.there_and_back.design())
  world.start_spell(Spell { pour_rate: 0, has_barrow: true, has_sweep: false, seconds: 0 })
  while world.factory.waiting() < 200 or world.factory.lanes[0].count() > 0 { world.advance(1.0) }
  height = world.factory.waiting()
  make(edit world, [:remove_step(0)])
  expect world.factory.on_floor() == 0 and strip_of(world) == sloshing("{height}")
  world.advance(4.0 * 3600.0 - 1.0)
  expect strip_of(world) == sloshing("{height}")
  world.advance(1.0)
  expect Report(world).verdict == :calm and Report(world).peak == 0
}
