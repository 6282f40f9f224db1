import ./floor/edits { Edit }
import ./helpers { at, design_after, figures_of, longest_design, made_up, run_to }
import ./rules/preference { Preference }
import ./world { World }

fn tried(lesson: Lesson, changes: [Edit] = []) -> Trial {
  design = design_after(lesson.design(), changes)
  Trial { number: 1, lesson, design, figures: figures_of(design) }
}

fn Trial.waiting(self) -> List<Int> { List.filled_by(5, day => @figures.most_waiting(day)) }
fn Trial.minutes(self) -> (Int?, Int) { (@figures.mean_minutes(), @figures.quickest_minutes()) }

fn Trial.worked(self) -> List<Int> {
  List.filled_by(@design.places.size, booth => @figures.worked_percent(booth))
}

fn seven_coats_with(preference: Preference) -> Trial {
  tried(:seven_coats, changes: List.filled_by(3, booth => Edit.prefer(booth, preference)))
}

test "seven coats sloshes as it opens" {
  set_time_limit(2m)
  trial = tried(:seven_coats)
  expect trial.verdict() == :sloshing and trial.waiting() == [1759, 2397, 3055, 3779, 4336]
  expect trial.figures.shipped == [761, 1889, 1624, 2009, 1809]
  expect trial.minutes() == (some(2476), 331) and trial.worked() == [71, 77, 71]
}

test "barest first calms seven coats, but only after some days" {
  set_time_limit(2m)
  trial = seven_coats_with(:barest)
  expect trial.verdict() == :calm and trial.waiting() == [1983, 1937, 1019, 93, 32]
  expect trial.figures.shipped == [204, 3323, 3321, 2492, 2399]
  expect trial.minutes() == (some(337), 331) and trial.worked() == [87, 89, 81]
}

test "quickest job first calms seven coats within a day" {
  set_time_limit(2m)
  trial = seven_coats_with(:quickest_job)
  expect trial.verdict() == :calm and trial.waiting() == [294, 21, 19, 18, 18]
  expect trial.figures.shipped == [2128, 2415, 2401, 2398, 2400]
  expect trial.minutes() == (some(334), 331) and trial.worked() == [87, 89, 81]
}

test "a trial that ships nothing on its last day has no mean time" {
  set_time_limit(2m)
  trial = tried(:there_and_back)
  expect trial.verdict() == :sloshing and trial.waiting() == [1258, 2055, 3177, 3312, 4597]
  expect trial.figures.shipped == [1678, 1776, 807, 3380, 0]
  expect trial.minutes() == (none, 56) and trial.worked() == [6, 100]
}

test "big jobs first chokes" {
  set_time_limit(2m)
  trial = tried(:big_jobs_first)
  expect trial.verdict() == :choked and trial.waiting()[4] == 4841
  expect trial.figures.shipped[4] == 668
}

test "too much work is overloaded, until a coat is handed to the spare booth" {
  set_time_limit(2m)
  trial = tried(:too_much_work)
  expect trial.verdict() == :overloaded and (trial.worked()[0], trial.worked()[3]) == (100, 0)
  relieved = tried(:too_much_work, changes: [:divert(1, 3)])
  expect relieved.verdict() == :calm and relieved.minutes() == (some(121), 117)
}

test "the floor ships just what its trial did, by the first second of the sixth day" {
  set_time_limit(2m)
  trial = tried(:there_and_back, changes: [:prefer(1, :nearest_finished)])
  expect trial.verdict() == :calm and trial.waiting() == [290, 3, 3, 3, 3]
  expect trial.figures.shipped == [2605, 2400, 2400, 2400, 2400] and trial.minutes().0 == 57

  var world = World.opening(trial.lesson, trial.design)
  run_to(edit world, at(120, 0))
  expect world.factory.shipped == 12_205
}

test "cleaning one booth makes a calm floor slosh, and cleaning both calms it again" {
  set_time_limit(2m)
  changes: List<Edit> = [:prefer(1, :nearest_finished), :set_cleaning(0, 10)]
  one = tried(:there_and_back, changes: changes)
  expect one.verdict() == :sloshing and one.waiting() == [304, 170, 168, 168, 168]
  expect one.figures.shipped == [2482, 2410, 2429, 2361, 2405] and one.minutes() == (some(127), 56)

  both = tried(:there_and_back, changes: changes + [Edit.set_cleaning(1, 10)])
  expect both.verdict() == :calm and both.waiting() == [345, 104, 98, 98, 98]
  expect both.figures.shipped == [2586, 2400, 2400, 2400, 2400] and both.minutes() == (some(77), 56)

  // Cleaning isn't work.
  expect both.worked() == [67, 67]
}

fn blank() -> Figures {
  made_up(1, :seven_coats, Lesson.seven_coats.design()).figures
}

test "half a minute goes up, and so does any part of a percent" {
  expect Figures { ..blank(), quickest: 89 }.quickest_minutes() == 1
  expect Figures { ..blank(), quickest: 90 }.quickest_minutes() == 2
  expect Figures { ..blank(), shipped: [9, 9, 9, 9, 3], journeys: 449 }.mean_minutes() == 2
  expect Figures { ..blank(), shipped: [9, 9, 9, 9, 3], journeys: 450 }.mean_minutes() == 3
  figures = Figures { ..blank(), worked: [1, 864, 865] }
  expect List.filled_by(3, booth => figures.worked_percent(booth)) == [1, 1, 2]
}

fn verdict_with(hour: Size, waiting: Count, fullest: Count, pour_rate: Size = 100) -> Verdict {
  var trial =
    made_up(1, :seven_coats, design_after(Lesson.seven_coats.design(), [:pour(pour_rate)]))
  trial.figures.peaks[hour] = waiting
  trial.figures.fullest = fullest
  trial.verdict()
}

test "the verdict is the first that fits, and goes by the last day alone" {
  expect verdict_with(95, 5000, 0) == :calm and verdict_with(96, 149, 149) == :calm
  expect verdict_with(each(96, 119), 150, 4850) == :sloshing
  expect verdict_with(96, each(0, 150), 4851) == :choked
  expect verdict_with(96, 150, 4851, pour_rate: 113) == :overloaded
  expect verdict_with(96, 0, 0, pour_rate: 113) == :overloaded
}

test "a trial is overloaded if a booth's cleaning leaves too little time for its work" {
  (minutes, verdict) = each((20, Verdict.calm), (21, Verdict.overloaded))
  design = design_after(Lesson.there_and_back.design(), [:set_cleaning(1, minutes)])
  expect made_up(1, :there_and_back, design).verdict() == verdict
}

// ## An onlooker with a stopwatch, who watches the floor itself

data Notes {
  waiting: List<Int> = [],
  on_floor: List<Int> = [],
  poured_at: List<Int> = [],
  shipments: List<(Int, Int)> = [],
  busy: List<(Int, Int)> = [],
}

// Seconds are counted from 0. `shipments` has the second that each pencil was shipped in and the
// one that it was poured in, and `busy` has a second and a booth that had a pencil in hand.
fn watch_floor(design: Design) -> Notes {
  var world = World(design), notes = Notes {}
  world.tip_barrow()
  last = design.plan.steps.size
  for second in 0..120 * 3600 {
    (shipped, first_in_line) =
      (world.factory.shipped, world.factory.lanes[last].riding.first()?.serial)
    world.advance(1.0)
    lanes = world.factory.lanes
    if world.factory.poured > notes.poured_at.size { notes.poured_at.push(second) }
    expect world.factory.shipped <= shipped + 1
    if world.factory.shipped > shipped and first_in_line is some(serial) {
      notes.shipments.push((second, notes.poured_at[serial]))
    }

    notes.waiting.push(lanes.sum(lane => lane.waiting.size))
    notes.on_floor.push(world.factory.poured - world.factory.shipped)
    for k, step in design.plan.steps {
      if (lanes[k + 1].riding.last()?.since else 0) > second + 1 {
        notes.busy.push((second, step.booth))
      }
    }
  }

  notes
}

test "every figure is what an onlooker counts on the floor" {
  set_time_limit(4m)
  design = each(
    Lesson.seven_coats.design(),
    Lesson.big_jobs_first.design(),
    design_after(Lesson.fair_shares.design(), [
      :pour(97), :nudge(:booth(1), :south), :add_booth(:dryer),
    ]),
    design_after(Lesson.there_and_back.design(), [:pour(0), :prefer(0, :biggest_heap)]),
    design_after(Lesson.empty_floor.design(), [:add_step(1), :pour(1)]),
    design_after(Lesson.too_much_work.design(), [:set_cleaning(1, 30), :set_cleaning(3, 1)]),
    longest_design(work: 40),
  )

  (figures, notes, day_five) = (figures_of(design), watch_floor(design), 96 * 3600)
  for hour, peak in figures.peaks {
    expect notes.waiting[hour * 3600..(hour + 1) * 3600].max() == peak
  }

  for day, shipped in figures.shipped {
    expect shipped == notes.shipments.count(((second, _)) => second / 86_400 == day)
  }

  expect figures.journeys == notes.shipments.sum(((second, poured_at)) => if second >= day_five {
    second - poured_at
  } else {
    0
  })

  expect notes.on_floor[day_five..].max() == figures.fullest
  for booth, worked in figures.worked {
    expect worked == notes.busy.count(it => it.0 >= day_five and it.1 == booth)
  }
}

test "a pencil that has the floor to itself takes just the time with no waiting" {
  set_time_limit(2m)

  // This route takes under an hour, so each pencil is shipped before the next is poured.
  figures = figures_of(design_after(Lesson.there_and_back.design(), [:pour(1)]))
  expect figures.shipped[4] == 24 and figures.journeys == 24 * figures.quickest
}
